// The stored data. state_rules.stet says how it may change, and jury_room.stet guards the drafts.
part jury_room, state_rules

import error
import json { Json }
import server/saved_state { Tx }
import server/store { Indexes, Place, SavedKey }
import ./access { Juror, Role }
import ./history
import ./scoring/decisions { Decision, PenaltyValue }
import ./scoring/finishes { Finishes }
import ./scoring/ranking { Standing }
import ./scoring/ratings { Ratings }
import ./scoring/scorebook { Discards }
import ./scoring/terms { PenaltyCode, RaceNumber, Sail, max_boats }
import ./scoring/times { Time }

// The role of whoever runs the server, in the library's sense. Everyone else has 0.
pub const operator_role = 1

pub type Name = Text where 1 <= it.char_count() <= 200
pub type Statement = Text where 1 <= it.char_count() <= 4_000
pub type ProtestMinutes = Int where 1 <= it <= 525_600  // a year

pub data Series { name: Name, discards: Discards = [], protest_minutes: ProtestMinutes = 90 }
pub data Boat { name: Name, ratings: Ratings = [] }

// Only a timed race has a start.
pub data Race {
  finishes: Finishes,
  protest_deadline: Moment,
  is_abandoned: Bool = false,
  start: Time? = none,
}

// `by` is none if the jury filed it.
pub data Protest {
  race: RaceNumber,
  by: Sail?,
  against: Sail?,
  description: Statement,
  filed_at: Moment,
}

// The jury isn't bound by the deadline, which is how a late protest with a good excuse is heard.
pub fn Protest.is_in_time(self, race: Race) -> Bool {
  @by is none or @filed_at <= race.protest_deadline
}

// A sail number is in capitals, so it can't be mistaken for the jury.
pub fn Protest.filer(self) -> Text { @by else "jury" }

pub data ProtestIndexes { by: store.Index<(Text, Text)>, against: store.Index<(Text, Text)> }

pub ProtestIndexes is store.Indexes<(Text, Int), Protest> {
  fn add_keys(edit self, key: (Text, Int), protest: Protest) {
    @by.add((key.0, protest.filer()))
    if protest.against is some(sail) { @against.add((key.0, sail)) }
  }
}

pub type Decisions = List<Decision> where it.size <= max_boats

// What a jury has concluded about a protest. With no decisions, the protest is dismissed.
pub data Findings { reasons: Statement, decisions: Decisions }

pub data Ruling { findings: Findings, published_at: Moment }
pub data Reopening { reason: Statement, reopened_at: Moment }
pub data Withdrawal { withdrawn_at: Moment }

// What was changed to make an edition of the standings.
pub type Cause = race(Int) | protest(Int) | boat(Text) | penalty(Text) | discards
pub Cause is Json

pub data Edition { cause: Cause, published_at: Moment }

// Someone who holds a token for one series. Their role never changes, and only a competitor has a
// boat.
pub data Member { name: Name, role: Role, boat: Sail? = none, token_hash: Text }

pub data MemberIndexes { token_hash: store.Index<Text> }

pub MemberIndexes is store.Indexes<(Text, Text), Member> {
  fn add_keys(edit self, _key: (Text, Text), member: Member) {
    @token_hash.add_unique(member.token_hash)
  }
}

// Every key begins with the id of a series.
pub type State {
  pub series: store.Table<Text, Series> = store.Table(),
  pub members: store.Table<(Text, Text), Member, store.InMemory, MemberIndexes> = store.Table(),
  pub boats: store.Table<(Text, Sail), Boat> = store.Table(),
  pub races: store.Table<(Text, RaceNumber), Race> = store.Table(),
  pub protests: store.Table<(Text, Int), Protest, store.InMemory, ProtestIndexes> = store.Table(),
  pub penalties: store.Table<(Text, PenaltyCode), PenaltyValue> = store.Table(),
  drafts: store.Table<(Text, Int), Draft> = store.Table(),                // by protest
  pub withdrawals: store.Table<(Text, Int), Withdrawal> = store.Table(),  // by protest

  // These are keyed by protest and hearing. A protest's first hearing is number 1, each reopening
  // begins the next, and each hearing ends with a ruling.
  pub rulings: store.Table<(Text, Int, Int), Ruling> = store.Table(),
  pub reopenings: store.Table<(Text, Int, Int), Reopening> = store.Table(),

  // These are keyed by edition, from 1, and its standings then by line. Those are on disk, since
  // they are large and keep growing.
  pub editions: store.Table<(Text, Int), Edition> = store.Table(),
  pub past_standings: store.Table<(Text, Int, Int), Standing, store.OnDisk> = store.Table(),
}

pub State is store.Tables

pub const database = saved_state.Database<State>.new()

// Call this once the caller is known to be a member of the series.
pub fn State.series_of(self, id: Str) -> Series {
  @series.get(id) else panic("a series that has members exists")
}

// The number of a protest's latest hearing.
pub fn State.hearing(self, series: Str, protest: Int) -> Int {
  @reopenings.count_under((series, protest)) + 1
}

pub fn State.is_decided(self, series: Str, protest: Int) -> Bool {
  @rulings.has((series, protest, @hearing(series, protest)))
}

pub fn State.member_with_token(self, token_hash: Str) -> Text? {
  ((_, id), _) = try @members.find(it => it.token_hash, token_hash)
  id
}
