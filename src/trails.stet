// Finds how far each attempt got before it was lost, without reading every verdict along it.
import sql { Row }
import ./access { Outlooks, Trail }
import ./solver { PositionId }

// The position that's this many moves into the attempt with that number.
pub data Place is Row { number: Int, after_moves: Int, id: PositionId }

// Has each attempt's last position that isn't lost, or its start if all of them are.
//
// A move never improves a verdict, so an attempt is winnable, then unknown, and then lost. That
// allows a binary search, whose answer is at place `low` or later, and `high` or earlier. `[:]`
// unpacks a long attempt once, and not at each step.
pub fn last_not_lost(attempts: sql.Rows<Trail>, outlooks: sql.Rows<Outlooks>) -> sql.Rows<Place> {
  """
    select trail.number, last.after_moves, last.id
    from (select a.number, a.position_ids[:] as ids from {attempts} a offset 0) trail,
      lateral (
        with recursive search (low, high) as (
          select 1, cardinality(trail.ids)
          union all
          select case when probe.is_lost then s.low else probe.place end,
            case when probe.is_lost then probe.place - 1 else s.high end
          from search s, lateral (
            select (s.low + s.high + 1) / 2 as place, (
              select o.verdict = 'lost' from {outlooks} o
              where o.position_id = trail.ids[(s.low + s.high + 1) / 2]) as is_lost
            offset 0) probe
          where s.low < s.high)
        select low - 1 as after_moves, trail.ids[low] as id from search where low = high) last
    """
}
