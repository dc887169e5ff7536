// Runs generated steps on the real server and on a plain list, and compares them after each. The
// proofs would let a server refuse everything, so this also checks that it refuses nothing more
// than README.md and NOTES.md say. The list is written from those, and uses none of the server's
// code.
import calls { Edit, Seen }
import time
import server/scenarios { TestClient, kill, move_clock, start }
import ../share/baseline { Coverage }
import ../share/comparing { Standing }
import ../share/terms { Verdict }
import ../share/units { Flow, Level, LitresAMinute, Metres }
import ./account { engineer }
import ./baselines { Request }
import ./dam { set_tolerance }
import ./drain_record
import ./drains { add_drain }
import ./guidance
import ./logbook { Row }
import ./main { play }
import ./overview
import ./people { attendant }
import ./readings { Facts }
import ./reporting { Entry, Sheet, february }
import ./review_queue { waiting_count }
import ./reviewing { Outlook, give }
import ./sample_dam { facts_in }
import ./sample_drain { setting }
import ./sample_logbook { logbooks_of, take_back }
import ./watching { Watch }

// There are few of each, so that steps often collide. Eve is the engineer.
type Person = eve | ann | bo
type Day = Int where 3 <= it <= 5

// A baseline can also reach the rounds that every trial starts with.
type FirstDay = Int where 0 <= it <= 3
type LastDay = Int where 1 <= it <= 4

// This counts back from the one reported last, and wraps.
type RoundNumber = Int where 0 <= it <= 5

table Place | position: Int {
  toe       | 0
  weir      | 1
}

table Lake          | centimetres: Int {
  low               | 20_000
  just_in_reach     | 20_050
  just_out_of_reach | 20_051
}

table Trickle | hundredths: Int {
  dry         | 0
  usual       | 400
  edge        | 440
  over        | 441
  heavy       | 900
}

// A correction keeps the reading of a drain that's left out.
type Line = measured(Trickle) | blank | left_out
data Filled { day: Day, lake: Lake, toe: Line, weir: Line }

type Rows = List<Filled> where it.size <= 3

type Step =
  | report(Person, Filled)
  | report_next_day(Trickle, is_accepted: Bool)
  | correct(Person, RoundNumber, Filled)
  | amend_line(RoundNumber, Place, Line)
  | move_round(RoundNumber, Day, Place)
  | delete(Person, RoundNumber)
  | judge(RoundNumber, Place, Verdict)
  | warn(RoundNumber, Place)
  | accept_waiting(Place, is_told: Bool)
  | look
  | judge_from_memory(RoundNumber, Verdict)
  | widen(Bool)
  | set_baseline(Place, FirstDay, LastDay?)
  | withdraw_baseline(Place, FirstDay)
  | copy_in(Rows)
  | take_back(Person, RoundNumber)
  | restart

type Steps = List<Step> where it.size <= 20

data PlainReading { place: Place, flow: Int, verdict: Verdict? = none, verdict_count: Int = 0 }

// Logbooks are numbered from 0, in the order that they were copied in.
data PlainRound {
  id: Text,
  author: Person,
  day: Int,
  lake: Lake,
  readings: List<PlainReading>,
  logbook: Int? = none,
}

// A day's round is taken before any verdict that's given on that day.
data PlainVerdict {
  round_id: Text,
  day: Int,
  place: Place,
  verdict: Verdict,
  note: Text,
  given_on: Int,
}

data PlainBaseline { place: Place, first: Int, last: Int? }

// `verdicts` has each reading's latest, in the order that they were given. `baselines` is those in
// force.
data PlainDam {
  rounds: List<PlainRound> = [],
  verdicts: List<PlainVerdict> = [],
  baselines: List<PlainBaseline> = [],
  logbook_count: Int = 0,
  today: Int = 29,  // Days count from the start of February.
  reach: Int = 50,
  margin: Int = 10,
}

fn PlainRound.at(self, place: Place) -> PlainReading? {
  @readings.first_where(it => it.place == place)
}

fn PlainRound.is_locked(self) -> Bool { @readings.any(it => it.verdict is not none) }

fn PlainRound.with_line(self, place: Place, line: Line) -> PlainRound {
  others = @readings.filter(it => it.place != place)
  match line {
    :measured(trickle) if @at(place)?.flow != trickle.hundredths => PlainRound {
      ..self,
      readings: others + [PlainReading { place, flow: trickle.hundredths }],
    }
    :blank => PlainRound { ..self, readings: others }
    else => copy self
  }
}

fn PlainDam.position(self, number: RoundNumber) -> Int { @rounds.size - 1 - number % @rounds.size }

// Whether no drain would have two readings that count for one day, with this round added or
// changed.
fn PlainDam.has_room_for(self, round: PlainRound) -> Bool {
  round.readings.all(
    mine => mine.verdict == :faulty or @rounds.all(other => {
      other.id == round.id
        or other.day != round.day
        or not (other.at(mine.place) is some(theirs) and theirs.verdict != :faulty)
    })
  )
}

fn PlainDam.peers(self, round: PlainRound, place: Place) -> List<Int> { @basis(round, place).0 }

fn PlainDam.basis(self, round: PlainRound, place: Place) -> (List<Int>, Coverage) {
  begun = @baselines.filter(it => it.place == place and it.first <= round.day)
  latest = begun.sorted_by(it => it.first).last()
    else return (@nearby(round, place, 0, round.day - 1), :learning)
  since_first = @nearby(round, place, latest.first, round.day - 1)
  if latest.last is some(last) and round.day > last {
    own = @nearby(round, place, latest.first, last)
    return if own.size >= 3 { (own, :covered) } else { (since_first, :uncovered) }
  }

  (since_first, :learning)
}

// The flows that were accepted near this round's level, from the first day to the last.
fn PlainDam.nearby(self, round: PlainRound, place: Place, first: Int, last: Int) -> List<Int> {
  @rounds
    .filter(
      it => first <= it.day <= last
        and (it.lake.centimetres - round.lake.centimetres).abs() <= @reach
    )
    .filter_map(it => it.at(place))
    .filter(it => it.verdict == :normal)
    .map(it => it.flow)
}

fn PlainDam.standing(self, peers: [Int], flow: Int) -> Standing {
  if peers.size < 3 { return :no_comparison }
  if peers.all(peer => flow * 100 > peer * (100 + @margin)) { return :above }
  if peers.all(peer => flow * 100 < peer * (100 - @margin)) { :below } else { :within }
}

// The rounds in which this drain's reading is outside its band, and isn't faulty.
fn PlainDam.alarms(self, place: Place) -> List<Text> {
  @rounds
    .filter(
      round => round.at(place) is some(it)
        and it.verdict != :faulty
        and @standing(@peers(round, place), it.flow) is :above | :below
    )
    .map(round => copy round.id)
}

// The flow of the peer whose loss would leave this one beyond the margin of the rest.
fn PlainDam.hangs_on(self, peers: [Int], flow: Int) -> Int? {
  if @standing(peers, flow) is not :within { return none }
  sorted = peers.sorted()
  if sorted[..sorted.size - 1].all(peer => flow * 100 > peer * (100 + @margin)) {
    return sorted.last()
  }

  if sorted[1..].all(peer => flow * 100 < peer * (100 - @margin)) { sorted.first() } else { none }
}

// Plays the verdicts in order. It's none if the drain isn't being watched.
fn PlainDam.watch(self, place: Place) -> Watch? {
  var watched = List<PlainVerdict>()
  for given in @verdicts.filter(it => it.place == place) {
    if given.verdict is :concern { watched.push(given) }
    if given.verdict is :normal {
      watched.retain(it => given.day <= it.day or given.day <= it.given_on)
    }
  }

  if watched.is_empty() { return none }
  Watch { note: watched.last_where(it => not it.note.is_empty())?.note }
}

// The numbers of those that have rounds left, newest first.
fn PlainDam.logbooks(self) -> List<Int> {
  List.filled_by(@logbook_count, i => i).reversed().filter(i => @rounds.any(it => it.logbook == i))
}

// All that an engineer is shown of a reading.
data Sight {
  day: Int,
  lake: Lake,
  reading: PlainReading,
  standing: Standing,
  is_marked: Bool,
  coverage: Coverage,
}

fn PlainDam.sight(self, round_id: Str, place: Place) -> Sight? {
  round = try @rounds.first_where(it => it.id == round_id)
  reading = try round.at(place)
  (peers, coverage) = @basis(round, place)
  standing = @standing(peers, reading.flow)
  is_marked = @hangs_on(peers, reading.flow) is not none
  Sight { day: round.day, lake: round.lake, reading, standing, is_marked, coverage }
}

// A reading as Eve last saw it, and what her page would send with a verdict.
data Memory { sight: Sight, facts: Facts }

// The server, and the plain list that it should agree with.
data Trial {
  people: List<TestClient>,
  drain_ids: List<Text>,
  plain: PlainDam = PlainDam {},
  memories: List<Memory> = [],
}

fn is_accepted(request: fn() fails calls.CallError) -> Bool {
  request() catch refusal {
    expect refusal.kind is :invalid | :forbidden
    return false
  }

  true
}

fn Trial.sheet(self, day: Int, lake: Lake, lines: [Line]) -> Sheet {
  entries = Place.all.filter_map(place => {
    drain_id = @drain_ids[place.position]
    match lines[place.position] {
      :measured(trickle) => some(Entry { drain_id, flow: LitresAMinute.units(trickle.hundredths) })
      :blank => some(Entry { drain_id })
      :left_out => none
    }
  })

  Sheet { taken_at: february(day), level: Metres.units(lake.centimetres), entries }
}

fn Trial.report(edit self, author: Person, day: Int, lake: Lake, lines: [Line]) {
  var round = PlainRound { id: "", author, day, lake, readings: [] }
    .with_line(:toe, lines[0])
    .with_line(:weir, lines[1])
  is_allowed = not round.readings.is_empty() and @plain.has_room_for(round)
  sheet = @sheet(day, lake, lines)
  expect is_allowed == is_accepted(() => {
    round.id = @people[Int(author)].send(Server.reporting.report(sheet))
  })

  if is_allowed { @plain.rounds.push(round) }
}

fn Trial.copy_in(edit self, rows: [Filled]) {
  var changed = copy @plain, is_allowed = true
  for i, row in rows {
    round = PlainRound {
      id: "row {i}",
      author: :eve,
      day: row.day,
      lake: row.lake,
      readings: [],
      logbook: changed.logbook_count,
    }
      .with_line(:toe, row.toe)
      .with_line(:weir, row.weir)
    if round.readings.is_empty() or not changed.has_room_for(round) { is_allowed = false }
    changed.rounds.push(round)
  }

  sent = rows.map(it => Row { number: 2, sheet: @sheet(it.day, it.lake, [it.toe, it.weir]) })
  expect is_allowed == is_accepted(() => @people[0].send(Server.logbook.copy_in(sent)))
  if not is_allowed { return }

  // Ids sort in the order that they were made, so the last ones are these rows'.
  waiting = @people[0].send(Server.review_queue.get()).readings
  ids = Set.of(waiting.map(it => copy it.facts.round_id)).into_list().sorted()
  for i, id in ids[ids.size - rows.size..] { changed.rounds[@plain.rounds.size + i].id = id }
  changed.logbook_count += 1
  @plain = changed
}

fn Trial.take_back(edit self, person: Person, number: RoundNumber) {
  listed = @plain.logbooks()
  if listed.is_empty() { return }
  at = number % listed.size
  going = @plain.rounds.filter(it => it.logbook == listed[at] and not it.is_locked())
  summary = logbooks_of(@people[0])[at]
  expect (summary.rounds_to_go, summary.readings_to_go)
    == (going.size, going.sum(it => it.readings.size))
  expect (person == :eve) == is_accepted(() => {
    gone = take_back(@people[Int(person)], summary)
    expect gone == going.size
  })

  if person == :eve { @plain.rounds.retain(it => not going.has(it)) }
}

fn Trial.saved_sheet(self, round: PlainRound) -> Sheet {
  @people[Int(round.author)].send(Server.reporting.sheet(round.id))
}

fn Trial.correct(edit self, person: Person, at: Int, day: Int, lake: Lake, lines: [Line]) {
  saved = copy @plain.rounds[at]
  round = PlainRound { ..saved, day, lake }.with_line(:toe, lines[0]).with_line(:weir, lines[1])
  is_allowed = person == saved.author
    and lines.any(line => line is :measured(_))
    and (not saved.is_locked() or (day, lake) == (saved.day, saved.lake))
    and saved.readings.all(it => it.verdict is none or round.at(it.place) == it)
    and @plain.has_room_for(round)
  change = Edit.of(@saved_sheet(saved), @sheet(day, lake, lines))
  expect is_allowed == is_accepted(() => {
    _ = @people[Int(person)].send(Server.reporting.correct(saved.id, change))
  })

  if is_allowed { @plain.rounds[at] = round }
}

fn Trial.delete(edit self, person: Person, at: Int) {
  round = copy @plain.rounds[at]
  is_allowed = person == round.author and not round.is_locked()
  seen = Seen.of(@saved_sheet(round))
  expect is_allowed
    == is_accepted(() => @people[Int(person)].send(Server.reporting.delete(round.id, seen)))
  if is_allowed { @plain.rounds.remove(at) }
}

fn Trial.judge(edit self, at: Int, place: Place, verdict: Verdict, note: Str = "") {
  seen = facts_in(@people[0], @plain.rounds[at].id)
    .filter(it => it.drain_id == @drain_ids[place.position])
  @judge_as_seen(at, place, verdict, seen, note)
}

fn Trial.judge_as_seen(
  edit self,
  at: Int,
  place: Place,
  verdict: Verdict,
  seen: List<Facts>,
  note: Str,
) {
  var round = copy @plain.rounds[at]
  position = round.readings.find_where(it => it.place == place) else return
  round.readings[position].verdict = verdict
  round.readings[position].verdict_count += 1
  is_allowed = @plain.has_room_for(round)
  expect is_allowed == is_accepted(() => give(@people[0], verdict, seen, note))
  if not is_allowed { return }
  @plain.verdicts.retain(it => (it.round_id, it.place) != (round.id, place))
  @plain.verdicts.push(PlainVerdict {
    round_id: round.id,
    day: round.day,
    place,
    verdict,
    note,
    given_on: @plain.today,
  })

  @plain.rounds[at] = round
}

// Eve accepts all of a drain's waiting readings. Unless she's told how they'll stand, that's
// refused just if one would come to be outside its band, or marked.
fn Trial.accept_waiting(edit self, place: Place, is_told: Bool) {
  (eve, drain_id) = (copy @people[0], copy @drain_ids[place.position])
  var changed = copy @plain, ids = List<Text>()
  for edit round in changed.rounds {
    position =
      round.readings.find_where(it => it.place == place and it.verdict is none) else continue
    round.readings[position].verdict = :normal
    round.readings[position].verdict_count = 1
    changed.verdicts.push(PlainVerdict {
      round_id: round.id,
      day: round.day,
      place,
      verdict: :normal,
      note: "",
      given_on: changed.today,
    })

    ids.push(round.id)
  }

  var told = List<Outlook>(), is_allowed = true
  for round_id in ids {
    (some(before), some(after)) =
      (@plain.sight(round_id, place), changed.sight(round_id, place)) else panic("it's there")
    if is_told {
      told.push(Outlook {
        round_id,
        drain_id,
        standing: after.standing,
        is_hanging: after.is_marked,
      })
    } else if (after.standing is :above | :below and before.standing is :within | :no_comparison)
        or (after.is_marked and not before.is_marked) {
      is_allowed = false
    }
  }

  seen = Seen.of(ids.flat_map(id => facts_in(eve, id)).filter(it => it.drain_id == drain_id))
  expect is_allowed == is_accepted(() => eve.send(Server.reviewing.decide(seen, :normal, "", told)))
  if is_allowed { @plain = changed }
}

fn Trial.look(edit self) {
  @memories = @plain.rounds.flat_map(round => facts_in(@people[0], round.id)).map(facts => {
    place = if facts.drain_id == @drain_ids[0] { Place.toe } else { :weir }
    Memory { sight: @plain.sight(facts.round_id, place) else panic("it was sent"), facts }
  })
}

// Whatever has happened since Eve looked, her verdict stands just if she'd be shown the same now.
fn Trial.judge_from_memory(edit self, number: RoundNumber, verdict: Verdict) {
  Memory { sight, facts } = copy @memories[@memories.size - 1 - number]
  match @plain.sight(facts.round_id, sight.reading.place) {
    none => expect give(@people[0], verdict, [facts]) fails e and e.kind is :not_found
    some(current) if current != sight =>
      expect give(@people[0], verdict, [facts]) fails e and e.code == "changed_elsewhere"
    some(_) => {
      at = @plain.rounds.find_where(it => it.id == facts.round_id) else panic("it's in sight")
      @judge_as_seen(at, sight.reading.place, verdict, [facts], "")
    }
  }
}

// Eve has been told of the alarms that the plain list would lose. With no `next`, she withdraws it.
fn Trial.change_baseline(edit self, place: Place, first: Int, next: PlainBaseline?) {
  var changed = copy @plain
  changed.baselines.retain(it => (it.place, it.first) != (place, first))
  var is_allowed = changed != @plain, request = Request.withdraw(time.date(february(first)))
  if next is some(baseline) {
    changed.baselines.push(baseline)
    is_allowed = (baseline.last else first) >= first
    request = setting(
      time.date(february(first)),
      last_day: baseline.last.map(day => time.date(february(day))),
    )
  }

  (eve, drain_id) = (@people[0], @drain_ids[place.position])
  cleared = @plain.alarms(place).count(id => not changed.alarms(place).has(id))
  seen = Seen.of(eve.send(Server.baselines.record(drain_id)).revision)
  if not is_allowed {
    expect eve.send(Server.baselines.change(seen, request, cleared)) fails e
      and e.kind is :invalid | :not_found
    return
  }

  expect eve.send(Server.baselines.alarms_cleared(drain_id, request)) == cleared
  eve.send(Server.baselines.change(seen, request, cleared))
  @plain = changed
}

fn only_line(place: Place, line: Line) -> List<Line> {
  Place.all.map(it => if it == place { line } else { :left_out })
}

fn Trial.take_step(edit self, step: Step) {
  match step {
    :report(person, it) => @report(person, it.day, it.lake, [it.toe, it.weir])
    :report_next_day(trickle, is_accepted_at_once) => {
      move_clock(24h)
      @plain.today += 1
      @report(:ann, @plain.today, :low, [:measured(trickle), :measured(trickle)])
      if is_accepted_at_once { @judge(@plain.position(0), :toe, :normal) }
    }
    :correct(person, number, it) =>
      @correct(person, @plain.position(number), it.day, it.lake, [it.toe, it.weir])
    :amend_line(number, place, line) => {
      at = @plain.position(number)
      PlainRound { author, day, lake, .. } = copy @plain.rounds[at]
      @correct(author, at, day, lake, only_line(place, line))
    }
    :move_round(number, day, listed) => {
      at = @plain.position(number)
      PlainRound { author, lake, .. } = copy @plain.rounds[at]
      @correct(author, at, day, lake, only_line(listed, :measured(:usual)))
    }
    :delete(person, number) => @delete(person, @plain.position(number))
    :judge(number, place, verdict) => @judge(@plain.position(number), place, verdict)
    :warn(number, place) => @judge(@plain.position(number), place, :concern, "Note {number}")
    :accept_waiting(place, is_told) => @accept_waiting(place, is_told)
    :look => @look()
    :judge_from_memory(number, verdict) => @judge_from_memory(number, verdict)
    :widen(is_wide) => {
      (reach, margin) = if is_wide { (51, 11) } else { (50, 10) }
      set_tolerance(@people[0], Metres.units(reach), margin)
      (@plain.reach, @plain.margin) = (reach, margin)
    }
    :set_baseline(place, first, last) =>
      @change_baseline(place, first, PlainBaseline { place, first, last: last.map(it => Int(it)) })
    :withdraw_baseline(place, first) => @change_baseline(place, first, none)
    :copy_in(rows) => @copy_in(rows)
    :take_back(person, number) => @take_back(person, number)
    :restart => {
      kill()
      start([])
    }
  }
}

fn Trial.expect_agreement(self) {
  bo = @people[2]
  cards = bo.send(Server.overview.get()).cards
  for place in Place.all {
    drain_id = @drain_ids[place.position]
    expected = @plain.rounds.sorted_by(it => it.day).filter_map(round => {
      reading = try round.at(place)
      (peers, coverage) = @plain.basis(round, place)
      (
        copy round.id,
        reading.flow,
        reading.verdict,
        peers.size,
        @plain.standing(peers, reading.flow),
        @plain.hangs_on(peers, reading.flow),
        coverage,
      )
    })

    sent = bo.send(Server.drain_record.one(drain_id)).readings.map(it => {
      (
        copy it.facts.round_id,
        it.facts.flow.units,
        it.verdict,
        it.peer_count,
        it.facts.standing,
        it.hangs_on?.flow.units,
        it.facts.coverage,
      )
    })

    expect sent == expected
    entries = bo.send(Server.baselines.record(drain_id)).entries
    expect entries.filter(it => it.fate is :in_force).map(it => it.baseline.first_day)
      == @plain.baselines
        .filter(it => it.place == place)
        .reversed()
        .map(it => time.date(february(it.first)))
    card = cards.first_where(it => it.drain.id == drain_id) else panic("each drain has a card")
    expect card.latest?.facts.round_id == expected.last_where(it => it.2 != :faulty)?.0
    expect card.watch == @plain.watch(place)
  }

  // Of two rounds from the same day, the one that was reported second counts as the later.
  trusted = @plain.rounds.filter(round => round.readings.any(it => it.verdict != :faulty))
  expect bo.send(Server.guidance.route()).last_level?.units
    == trusted.sorted_by(it => it.day).last()?.lake.centimetres

  expect logbooks_of(@people[0]).map(it => (it.round_count, it.first_at, it.last_at))
    == @plain.logbooks().map(number => {
      days = @plain.rounds.filter(it => it.logbook == number).map(it => it.day).sorted()
      (days.size, february(days[0]), february(days[days.size - 1]))
    })

  waiting = @plain.rounds.sum(round => round.readings.count(it => it.verdict is none))
  expect waiting_count(bo) == waiting
  expect @people[0].send(Server.review_queue.get()).readings.size == waiting
}

test "the server accepts, refuses and compares as a plain list does" (
  has_logbook: Bool,
  steps: Steps,
) with scenarios {
  set_time_limit(5m)
  play(() => {
    people: List<TestClient> = [engineer(), attendant("ann"), attendant("bo")]
    drain_ids: List<Text> = [add_drain(people[0], "Toe"), add_drain(people[0], "Weir")]
    var trial = Trial { people, drain_ids }

    // The toe drain starts with a band and the weir one reading short.
    for day in 0..3 {
      trial.report(:ann, day, :low, [:measured(:usual), :measured(:heavy)])
      trial.judge(day, :toe, :normal)
      if day > 0 { trial.judge(day, :weir, :normal) }
    }

    // Then a faulty reading has been reported again, and another day's round is waiting.
    trial.report(:ann, 3, :low, [:measured(:heavy), :measured(:usual)])
    trial.judge(3, :toe, :faulty)
    trial.report(:bo, 3, :low, [:measured(:edge), :blank])
    trial.report(:bo, 4, :low, [:measured(:over), :blank])
    expect trial.plain.rounds.size == 6
    trial.look()

    // Half of the trials have a logbook too, which leaves less room for other rounds.
    if has_logbook {
      trial.copy_in([
        Filled { day: 4, lake: :low, toe: :blank, weir: :measured(:heavy) },
        Filled { day: 5, lake: :low, toe: :measured(:usual), weir: :measured(:usual) },
      ])
      expect trial.plain.logbooks() == [0]
    }

    for step in steps {
      trial.take_step(step)
      trial.expect_agreement()
    }
  })
}
