// What the claims about slots are written in terms of. None of this is compiled.

part of slots

// A handle without its type: a slot, and how often that had been used before.
pub data Ticket { slot: EntryId, uses: u32 }

pub spec fn ticket_of<V>(handle: Handle<V>) -> Ticket {
  Ticket { slot: handle.slot, uses: handle.stamp / 4 }
}

// What has become of a handle.
pub spec type Fate = unissued | leads_to(Int) | on_shelf | expired

pub spec fn Slots.fate(self, ticket: Ticket) -> Fate {
  opaque

  claim if @is_sound() and result is :leads_to(entry) { @is_live(entry) and entry < 1 << 32 }

  slot = @slots.get(ticket.slot) else return :unissued
  if ticket.uses > slot.stamp / 4 { return :unissued }
  if ticket.uses < slot.stamp / 4 or slot.role() == vacant { return :expired }
  leader = @seat(ticket.slot).leader
  if @is_live(leader) { :leads_to(leader) } else { :on_shelf }
}

// The handle that leads a handle's set, and its turn in that. A history needs these to say which
// handles part when an entry is separated. A handle with no slot is alone, like a new one.
pub spec data Bond { leader: Ticket, turn: Int }

pub spec fn Slots.bond(self, ticket: Ticket) -> Bond {
  opaque

  claim if @is_sound() {
    result.turn >= 1
      and @fate(result.leader) == @fate(ticket)
      and if @fate(ticket) is :leads_to(entry) {
        result.leader.slot == entry and result.leader == @ticket(result.leader.slot)
      }
  }

  if @fate(ticket) is :unissued | :expired { return Bond { leader: ticket, turn: 1 } }
  seat = @seat(ticket.slot)
  Bond { leader: @ticket(EntryId.of(seat.leader) else nil), turn: seat.turn }
}

// A bond after `follower`'s set, which has `count` handles, has joined `leader`'s.
pub spec fn Bond.joined(self, leader: Ticket, follower: Ticket, count: Int) -> Bond {
  if @leader == leader { return Bond { leader, turn: @turn + count } }
  if @leader == follower { Bond { leader, turn: @turn } } else { self }
}

pub spec fn Bond.parted(self, leader: Ticket, follower: Ticket, count: Int) -> Bond {
  if @leader != leader { return self }
  if @turn <= count {
    Bond { ..self, leader: follower }
  } else {
    Bond { leader, turn: @turn - count }
  }
}

pub spec fn Slots.has_bonds_of(self, before: Slots) -> Bool {
  every ticket: Ticket { @bond(ticket) == before.bond(ticket) }
}

// Whether these are the bonds of `apart`, with two sets joined.
pub spec fn Slots.joins(self, apart: Slots, kept: EntryId, gone: EntryId) -> Bool {
  (leader, follower) = (@ticket(kept), @ticket(gone))
  count = @bond(follower).turn
  leader == apart.ticket(kept)
    and follower == apart.ticket(gone)
    and count == apart.bond(follower).turn
    and every ticket: Ticket {
      @bond(ticket) == apart.bond(ticket).joined(leader, follower, count)
        and apart.bond(ticket) == @bond(ticket).parted(leader, follower, count)
    }
}

pub spec fn Slots.has_seats_of(self, before: Slots) -> Bool {
  identical(@ledger.seats, before.ledger.seats)
}

// Moving entries from home to home changes no bond.
pub proof fn Slots.bonds_are_kept(self, before: Slots) {
  require @is_sound(), before.is_sound(), @has_seats_of(before)
  require every ticket: Ticket { @fate(ticket) == before.fate(ticket) }
  claim @has_bonds_of(before)
}

// The ticket of a slot's latest use.
pub spec fn Slots.ticket(self, slot: EntryId) -> Ticket {
  Ticket { slot, uses: (@slots.get(slot)?.stamp else 0) / 4 }
}

pub spec fn Slots.is_live(self, entry: Int) -> Bool {
  0 <= entry < @slots.size and @slots[entry].role() == leading
}

pub spec fn Slots.home_of(self, entry: Int) -> Int { @slots.get(entry)?.link else 0 }

// A slot's set, and its turn in the ring. Turns count from 1, and the leader's is the last.
spec data Seat { leader: Int, turn: Int }

// What the links and the rings stand for. The next slot to be used is the last of the vacancies.
spec data Ledger { seats: List<Seat> = [Seat { leader: 0, turn: 1 }], vacancies: List<Int> = [] }

spec fn Slots.seat(self, slot: Int) -> Seat {
  @ledger.seats.get(slot) else Seat { leader: 0, turn: 0 }
}

pub spec fn Slots.is_sound(self) -> Bool {
  opaque
  @has_sound_chains() and @has_sound_rings() and @has_sound_joins() and @has_sound_vacancies()
}

// A follower forwards to a slot of its own set, with a higher rank and a later turn.
spec fn Slots.has_sound_chains(self) -> Bool {
  0 < @slots.size <= 1 << 32
    and @slots[nil].stamp == retired
    and @ranks.size == @slots.size
    and @ledger.seats.size == @slots.size
    and every i, slot in @slots {
      if slot.role() == following {
        slot.link < @slots.size
          and @ranks[slot.link] / 2 > @ranks[i] / 2
          and @seat(slot.link).turn > @seat(i).turn
          and @seat(slot.link).leader == @seat(i).leader
          and @is_leader(@seat(i).leader)
      } else {
        @ranks[i] % 2 == 0 and @seat(i).leader == i
      }
    }
}

spec fn Slots.is_leader(self, entry: Int) -> Bool {
  @is_live(entry) or (0 <= entry < @slots.size and @slots[entry].role() == shelved)
}

// A ring records the order in which its sets joined. Those that forward through a slot come just
// before it, and one that raised its leader's rank outranks all that had joined that leader.
spec fn Slots.has_sound_joins(self) -> Bool {
  @ranks.size == @slots.size and every i, early in @slots {
    every j, late in @slots {
      if early.role() == following
          and late.role() == following
          and @seat(i).leader == @seat(j).leader
          and @seat(i).turn < @seat(j).turn < @seat(early.link).turn {
        @seat(late.link).turn <= @seat(early.link).turn
          and (late.link != early.link or @ranks[i] % 2 == 0 or @ranks[j] / 2 < @ranks[i] / 2)
      }
    }
  }
}

// Whether a follower is in a set, and all that come before it in the ring forward through it.
spec fn Slots.heads_ring(self, leader: Int, follower: Int) -> Bool {
  0 <= follower < @slots.size
    and @slots[follower].role() == following
    and @seat(follower).leader == leader
    and every i, slot in @slots {
      if @seat(i).leader == leader and @seat(i).turn < @seat(follower).turn {
        @seat(slot.link).turn <= @seat(follower).turn
      }
    }
}

// Each set is one ring, which goes through all its slots in turn.
spec fn Slots.has_sound_rings(self) -> Bool {
  @next_in_ring.size == @slots.size
    and (every i, next in @next_in_ring {
      seat = @seat(i)
      next < @slots.size
        and 1 <= seat.turn <= @seat(seat.leader).turn
        and @seat(next) == Seat { ..seat, turn: if seat.leader == i { 1 } else { seat.turn + 1 } }
        and (@slots[i].role() != vacant or seat.turn == 1)
    })
    and every i in 0..@slots.size {
      every j in 0..@slots.size { @seat(i) != @seat(j) or i == j }
    }
}

// The list of vacancies has only slots that can be used again, and has none twice.
spec fn Slots.has_sound_vacancies(self) -> Bool {
  list = @ledger.vacancies
  @first_vacant == (list.last() else 0)
    and (every i, slot in list {
      0 < slot < @slots.size
        and @slots[slot].role() == vacant
        and @slots[slot].stamp != retired
        and @slots[slot].link == (list.get(i - 1) else 0)
    })
    and every j in 0..list.size {
      every i in 0..j { list[i] != list[j] }
    }
}

// Whether every handle and every entry is as it was, wherever the entries' homes are now.
pub spec fn Slots.has_handles_of(self, before: Slots) -> Bool {
  (every ticket: Ticket { @fate(ticket) == before.fate(ticket) })
    and every entry: EntryId { @is_live(entry) == before.is_live(entry) }
}

// Whether each entry that was live and still is has the same home.
pub spec fn Slots.has_homes_of(self, before: Slots) -> Bool {
  every entry: EntryId {
    if @is_live(entry) and before.is_live(entry) { @home_of(entry) == before.home_of(entry) }
  }
}

// Whether a new entry has a handle that was never given out before, and no other is affected.
pub spec fn Slots.has_added(self, before: Slots, entry: EntryId) -> Bool {
  @is_sound()
    and @has_homes_of(before)
    and @has_bonds_of(before)
    and not before.is_live(entry)
    and (every other: EntryId { @is_live(other) == (other == entry or before.is_live(other)) })
    and before.fate(@ticket(entry)) is :unissued
    and every ticket: Ticket {
      @fate(ticket) == if ticket == @ticket(entry) { :leads_to(entry) } else { before.fate(ticket) }
    }
}

// Whether an entry's handles have all expired, and nothing has happened to any others.
pub spec fn Slots.has_removed(self, before: Slots, entry: EntryId) -> Bool {
  @is_sound()
    and @has_homes_of(before)
    and (every other: EntryId {
      @is_live(other) == (other != entry and before.is_live(other))
    })
    and every ticket: Ticket {
      fate = before.fate(ticket)
      @fate(ticket) == (if fate == :leads_to(entry) { :expired } else { fate })
        and (fate == :leads_to(entry) or @bond(ticket) == before.bond(ticket))
    }
}

// Whether a live entry's handles have all been shelved, and nothing has happened to any others.
pub spec fn Slots.has_shelved(self, before: Slots, entry: EntryId) -> Bool {
  @has_lost(before, entry, :on_shelf)
}

pub spec fn Slots.has_combined(self, before: Slots, kept: EntryId, gone: EntryId) -> Bool {
  @has_lost(before, gone, :leads_to(kept))
}

// Whether just one entry is no longer live, and just its handles have a new fate.
spec fn Slots.has_lost(self, before: Slots, entry: EntryId, new_fate: Fate) -> Bool {
  before.is_live(entry)
    and (every other: EntryId {
      @is_live(other) == (other != entry and before.is_live(other))
    })
    and every ticket: Ticket {
      fate = before.fate(ticket)
      @fate(ticket) == if fate == :leads_to(entry) { new_fate } else { fate }
    }
}

// Whether `remove` has vacated just the slots of an entry's ring that come before a turn. It starts
// with the leader, at turn 0.
spec fn Slots.is_vacated_up_to(self, start: Slots, entry: Int, turn: Int) -> Bool {
  size = start.slots.size
  [@slots.size, @ranks.size, @next_in_ring.size, @ledger.seats.size] == [size, size, size, size]
    and start.ranks.size == size
    and start.next_in_ring.size == size
    and every i in 0..size {
      is_early = i == entry or start.seat(i).turn < turn
      if turn > 0 and start.seat(i).leader == entry and is_early {
        @slots[i].stamp == start.slots[i].stamp - start.slots[i].role() + vacant
          and @next_in_ring[i] == i
          and @ranks[i] == 0
          and @seat(i) == Seat { leader: i, turn: 1 }
      } else {
        @slots[i] == start.slots[i]
          and @next_in_ring[i] == start.next_in_ring[i]
          and @ranks[i] == start.ranks[i]
          and @seat(i) == start.seat(i)
      }
    }
}

// Vacating a whole ring removes its entry.
proof fn Slots.ring_was_vacated(self, start: Slots, entry: EntryId) {
  require start.is_sound(), start.is_live(entry), @has_sound_vacancies()
  require @is_vacated_up_to(start, entry, start.seat(entry).turn + 1)
  claim @has_removed(start, entry)

  prove @has_sound_chains()
  prove @has_sound_rings()
  prove @has_sound_joins()
}

spec fn Ledger.with_new_slot(self) -> Ledger {
  Ledger { ..self, seats: @seats + [Seat { leader: @seats.size, turn: 1 }] }
}

spec fn Ledger.without_vacancy(self) -> Ledger {
  Ledger { ..self, vacancies: @vacancies[..max(@vacancies.size - 1, 0)] }
}

// The follower's ring comes first in the joined one.
spec fn Ledger.joined(self, leader: Int, follower: Int) -> Ledger {
  delay = @seats.get(follower)?.turn else 0
  seats = @seats.map(seat => {
    if seat.leader == leader { return Seat { leader, turn: seat.turn + delay } }
    if seat.leader == follower { Seat { ..seat, leader } } else { seat }
  })

  Ledger { ..self, seats }
}

spec fn Ledger.parted(self, leader: Int, follower: Int) -> Ledger {
  delay = @seats.get(follower)?.turn else 0
  seats = @seats.map(seat => {
    if seat.leader != leader { return seat }
    if seat.turn > delay { return Seat { leader, turn: seat.turn - delay } }
    Seat { ..seat, leader: follower }
  })

  Ledger { ..self, seats }
}

spec fn Ledger.vacated(self, slot: Int, is_reusable: Bool) -> Ledger {
  if not (0 <= slot < @seats.size) { return self }
  Ledger {
    seats: @seats.with_item_at(slot, Seat { leader: slot, turn: 1 }),
    vacancies: if is_reusable { @vacancies + [slot] } else { @vacancies },
  }
}
