// What stays true as a zone's expenses are matched, one at a time.
part of spending

// Whether the pool has the funds that it started with, less what has been covered from them.
spec fn is_drawn_from(start: [Fund], pool: Pool, covered: [Covered]) -> Bool {
  start.size == pool.funds.size
    and (every i, fund in start { pool.funds[i] == Fund { ..fund, left: pool.funds[i].left } })
    and (every i, fund in start {
      fund.left - pool.funds[i].left == drawn_by(covered, fund.number, pool.today)
    })
    and (every part in covered { part.date <= pool.today })
    and every part in covered {
      any fund in start {
        fund.number == part.fund and may_use(fund, pool.zone, part.date)
      }
    }
}

// Whether these parts are one day's spending, which took the oldest money from the pool.
spec fn is_next(was: Pool, pool: Pool, parts: [Covered]) -> Bool {
  was.zone == pool.zone
    and was.today <= pool.today
    and is_drawn_from(was.funds, pool, parts)
    and (every part in parts { part.date == pool.today })
    and every part in parts, used in pool.funds, older in pool.funds {
      if used.number == part.fund
          and older.collected < used.collected
          and may_use(older, pool.zone, pool.today) {
        older.left == 0
      }
    }
}

proof fn stays_oldest_first(
  start: [Fund],
  was: Pool,
  pool: Pool,
  covered: [Covered],
  parts: [Covered],
) {
  require is_drawn_from(start, pool, covered + parts), is_next(was, pool, parts)
  require uses_oldest_first(covered, start, pool.zone)
  claim uses_oldest_first(covered + parts, start, pool.zone)

  prove every fund in start, day: Date {
    drawn_by(covered + parts, fund.number, day) >= drawn_by(covered, fund.number, day)
  }
}
