// A plain model of the register, written from NOTES.md. It imports none of the real code. A day is
// a day of March, and money is in cents.

pub type Agency = north | west | east
pub type Person = jane | omar | pia  // an address, which may have been merged into another's file
pub type Clerk = admin | hal

pub type Action =
  | submit(Agency, Person)
  | apply(Clerk, Person, day: Int, insists: Bool)
  | interview(Clerk, Person, day: Int)
  | hire(Clerk, Person, day: Int, salary: Int, insists: Bool)
  | pay(Clerk, Person, day: Int)
  | rename(Clerk, Person, name: Text)
  | strike(Clerk, Person, number: Int)  // This counts the records under that address.
  | merge(Clerk, kept: Person, absorbed: Person)
  | set_deal(Agency, Deal)
  | set_calendar(Calendar)
  | next_day
  | restart

pub data Deal { percent: Int = 20, is_paused: Bool = false, limit: Int = 50 }

// While a scene runs, it's a day earlier in Honolulu than in UTC.
pub data Calendar {
  introduction_days: Int = 3,
  application_days: Int = 2,
  is_honolulu: Bool = false,
}

// A submission that's refused is still saved. An action that's declined isn't, and nor is one
// that's answered with a warning, or by being sent to an admin.
pub type Answer =
  | saved
  | declined
  | warned
  | sent_to_admin
  | protected
  | hired
  | ended
  | overturned
  | refused

pub type Kind = introduction | refusal | application | interview | hire | payment | renaming | merge

pub data Record {
  kind: Kind,
  author: Text,
  day: Int,
  last: Int = 0,           // of a period
  agency: Agency? = none,  // that submitted, or is credited
  percent: Int = 0,
  salary: Int = 0,
  names: (Text, Text) = ("", ""),  // the old and the new, or the absorbed and the kept
  is_struck: Bool = false,
  turn: Int = 0,  // in the order of recording, over all the files
  under: Person = :jane,
  lost_in: Int? = none,                        // the turn of a merge
  parties: (Person, Person) = (:jane, :jane),  // the absorbed and the kept
  gained: List<Person> = [],                   // by a merge
}

pub fn Record.fee(self) -> Int { (@salary * @percent + 50) / 100 }

pub data File { person: Person, records: List<Record> = [] }

pub fn File.under(self, person: Person) -> List<Record> {
  @records.filter(it => it.under == person)
}

pub fn File.people(self) -> List<Person> { Person.all.filter(it => not @under(it).is_empty()) }

pub fn File.all(self, kind: Kind) -> List<Record> {
  @records.filter(it => it.kind == kind and not it.is_struck)
}

pub fn File.only(self, kind: Kind) -> Record? { copy @all(kind).first() }

// Whoever records someone first calls them after themselves.
pub fn File.name(self) -> Text {
  own = @under(@person)
  if own.last_where(it => it.kind is :renaming) is some(latest) { return latest.names.1 }
  "{own.first()?.author else "nobody"}'s name"
}

pub fn File.is_overturned(self, introduction: Record) -> Bool {
  @all(:application).any(it => it.day < introduction.day <= it.last)
    or @all(:hire).any(it => it.day < introduction.day)
    or introduction.lost_in is not none
}

pub fn File.standing(self) -> List<Record> {
  @all(:introduction).filter(it => not @is_overturned(it))
}

// Those that an application for these days would overturn.
pub fn File.at_risk(self, day: Int, last: Int) -> List<Record> {
  @standing().filter(it => day < it.day <= last)
}

// Those that a hire on this day would overturn.
pub fn File.made_after(self, day: Int) -> List<Record> { @standing().filter(it => day < it.day) }

pub fn File.holders(self, day: Int) -> List<Record> {
  @standing().filter(it => it.day <= day <= it.last)
}

pub fn File.is_direct(self, day: Int) -> Bool {
  @holders(day).is_empty() and @all(:application).any(it => it.day <= day <= it.last)
}

pub fn File.outcome(self, submission: Record, today: Int) -> Answer {
  if submission.kind is :refusal { return :refused }
  if @is_overturned(submission) { return :overturned }
  if @all(:hire).any(it => it.day <= submission.last) { return :hired }
  if today <= submission.last { :protected } else { :ended }
}

// What the hiring team's statement lists for a hire on this day.
pub fn File.story(self, day: Int) -> List<Record> {
  @records
    .filter(
      it => it.day <= day and not it.is_struck and it.kind is not :payment | :renaming | :merge
    )
    .sorted_by(it => (it.day, it.turn))
}

// What the credited agency's lists.
pub fn File.own_story(self, day: Int) -> List<Record> {
  earner = @holders(day)[0]
  sent = @under(earner.under).filter(it => it.author == earner.author)
  periods = @standing().filter(it => sent.has(it))
  @story(day).filter(record => {
    was_held = periods.any(it => it.day <= record.day <= it.last)
    sent.has(record) or record.kind is :hire or (record.kind is :interview and was_held)
  })
}

fn File.submit(edit self, asked: Record) -> Answer {
  today = asked.day
  running = (@standing() + @all(:application)).filter(it => today <= it.last)
  if running.is_empty() and @all(:hire).is_empty() {
    @records.push(asked)
    return :protected
  }

  if running.last_where(it => it.agency == asked.agency) is some(own) {
    return @outcome(own, today)
  }

  refusal = Record { kind: :refusal, author: asked.author, day: today, agency: asked.agency }
  is_repeat = @all(:refusal).any(it => it.agency == asked.agency and it.day == today)
  if not is_repeat { @records.push(refusal) }
  :refused
}

fn File.add_if(edit self, is_allowed: Bool, record: Record) -> Answer {
  if not is_allowed { return :declined }
  @records.push(record)
  :saved
}

// For an entry that nothing else stands in the way of, since nobody is warned about any other.
fn File.add_over(
  edit self,
  losers: [Record],
  clerk: Clerk,
  is_accepted: Bool,
  record: Record,
) -> Answer {
  if not losers.is_empty() and clerk is :hal { return :sent_to_admin }
  if not losers.is_empty() and not is_accepted { return :warned }
  @records.push(record)
  :saved
}

fn File.is_known(self, day: Int) -> Bool {
  @records.any(it => it.day <= day and not it.is_struck and it.kind is not :renaming | :merge)
}

fn File.strike(edit self, record: Record) -> Answer {
  if record.is_struck or record.kind is :introduction | :refusal | :renaming { return :declined }
  if record.kind is :application and @only(:hire) is not none { return :declined }
  if record.kind is :hire and @only(:payment) is not none { return :declined }

  var after = copy self
  for edit it in after.records {
    if it == record { it.is_struck = true }
  }

  if after.has_shared_day() { return :declined }
  self = after
  :saved
}

fn File.has_shared_day(self) -> Bool { @standing().any(it => @holders(it.day).size > 1) }

// The two files as one, and the standing introductions that lose, oldest first.
pub fn File.joined(self, other: File, turn: Int) -> (File, List<Record>) {
  records = if Int(@person) < Int(other.person) {
    @records + other.records
  } else {
    other.records + @records
  }

  var whole = File { person: @person, records }
  var winners = List<Record>(), losers = List<Record>()
  for made in (@standing() + other.standing()).sorted_by(it => (it.day, it.turn)) {
    earlier = records.filter(it => not it.is_struck and (it.day, it.turn) < (made.day, made.turn))
    loses = winners.any(it => made.day <= it.last)
      or earlier.any(it => it.kind is :application and made.day <= it.last)
      or earlier.any(it => it.kind is :hire)
    if loses { losers.push(made) } else { winners.push(made) }
  }

  applications = whole.all(:application)
  for edit made in whole.records {
    if made.kind is not :introduction or made.lost_in is not none { continue }
    lost_tie = applications.any(it => it.day == made.day and it.turn < made.turn)
    if losers.has(made) or lost_tie { made.lost_in = turn }
  }

  (whole, losers)
}

// Whether two files that have been joined may stay so.
pub fn File.may_be_merged(self) -> Bool {
  unhired = File { ..self, records: @records.filter(it => it.kind is not :hire) }
  @keeps_fee() and not unhired.has_shared_day()
}

fn File.keeps_fee(self) -> Bool {
  @all(:hire).size <= 1 and @all(:hire).all(hire => {
    (agency, percent, _) = @quote(hire.day)
    agency == hire.agency and percent == hire.percent
  })
}

// Who a hire on this day would credit, at what percentage, and whether it would count as direct.
fn File.quote(self, day: Int) -> (Agency?, Int, Bool) {
  holders = @holders(day)
  (holders.first()?.agency, holders.first()?.percent else 0, @is_direct(day))
}

pub data Model {
  utc_day: Int = 1,
  calendar: Calendar = Calendar {},
  deals: List<Deal> = [Deal {}, Deal {}, Deal {}],  // by Agency
  // by Person, and empty if absorbed
  files: List<File> = Person.all.map(person => File { person }),
  turn: Int = 1,
}

// The file that this address is in.
pub fn Model.file(self, person: Person) -> File {
  copy @files.first_where(it => it.people().has(person)) else File { person }
}

fn Model.slot(self, person: Person) -> Int { Int(@file(person).person) }

// All that an admin is shown before a merge.
data Preview {
  names: List<Text>,
  people: List<List<Person>>,
  losers: List<Record>,
  holders: List<Record>,
  hires: List<Record>,
  may_be_merged: Bool,
  direct_until: Int?,
}

fn Model.preview(self, kept: Person, absorbed: Person) -> Preview {
  (files, today) = ([@file(kept), @file(absorbed)], @today())
  (whole, losers) = files[0].joined(files[1], @turn)
  Preview {
    names: files.map(it => it.name()),
    people: files.map(it => [it.person] + it.people()),
    losers,
    holders: whole.holders(today),
    hires: whole.all(:hire),
    may_be_merged: whole.may_be_merged(),
    direct_until: if whole.is_direct(today) {
      whole.all(:application).map(it => it.last).max()
    } else {
      none
    },
  }
}

fn Model.merge(edit self, kept: File, absorbed: File) -> Answer {
  if kept.records.is_empty() or absorbed.records.is_empty() or kept == absorbed { return :declined }
  var (whole, _) = kept.joined(absorbed, @turn)
  if not whole.may_be_merged() { return :declined }
  whole.records.push(Record {
    kind: :merge,
    author: "admin",
    day: @today(),
    names: (absorbed.name(), kept.name()),
    parties: (absorbed.person, kept.person),
    gained: absorbed.people(),
  })

  @files[Int(kept.person)] = whole
  @files[Int(absorbed.person)].records.clear()
  :saved
}

fn Model.undo(edit self, whole: File, merge: Record) -> Answer {
  if whole.all(:merge).max_by(it => it.turn) != merge or whole.only(:hire) is not none {
    return :declined
  }

  var kept = File { person: whole.person }, other = File { person: merge.parties.0 }
  for record in whole.records {
    var restored = Record { ..record, is_struck: record.is_struck or record == merge }
    if record.lost_in == merge.turn { restored.lost_in = none }
    if merge.gained.has(record.under) {
      other.records.push(restored)
    } else {
      kept.records.push(restored)
    }
  }

  other.records.push(Record { ..merge, is_struck: true, under: other.person })
  if kept.has_shared_day() or other.has_shared_day() { return :declined }
  @files[Int(kept.person)] = kept
  @files[Int(other.person)] = other
  :saved
}

pub fn Model.today(self) -> Int {
  if @calendar.is_honolulu { @utc_day - 1 } else { @utc_day }
}

pub fn Model.left(self, agency: Agency) -> Int {
  sent = @files.flat_map(file => file.all(:introduction) + file.all(:refusal))
  max(0, @deals[Int(agency)].limit - sent.count(it => it.agency == agency and it.day == @today()))
}

// `seen` is the register as it was when the screen was loaded, which is earlier only in a race.
pub fn Model.act(edit self, action: Action, seen: Model) -> Answer {
  answer = @record(action, seen)

  // A submission or an application goes under its own address, and the rest under the main one.
  for edit file in @files {
    for edit record in file.records {
      if record.turn > 0 { continue }
      record.turn = @turn
      record.under = match action {
        :submit(_, person) | :apply(_, person, _, _) => person
        else => file.person
      }
    }
  }

  @turn += 1
  answer
}

fn Model.record(edit self, action: Action, seen: Model) -> Answer {
  today = @today()
  match action {
    :submit(agency, person) => {
      Deal { percent, is_paused, .. } = @deals[Int(agency)]
      if is_paused or @left(agency) == 0 { return :declined }
      last = today + @calendar.introduction_days - 1
      asked = Record { kind: :introduction, author: agency.name, day: today, last, agency, percent }
      return @files[@slot(person)].submit(asked)
    }
    :apply(clerk, person, day, insists) => {
      last = day + @calendar.application_days - 1
      edit file = @files[@slot(person)]
      if not (today - 730 <= day <= today and file.only(:hire) is none) { return :declined }
      losers = file.at_risk(day, last)
      is_accepted = insists and losers == seen.file(person).at_risk(day, last)
      record = Record { kind: :application, author: clerk.name, day, last }
      return file.add_over(losers, clerk, is_accepted, record)
    }
    :interview(clerk, person, day) => {
      edit file = @files[@slot(person)]
      record = Record { kind: :interview, author: clerk.name, day }
      return file.add_if(day <= today and file.is_known(day), record)
    }
    :hire(clerk, person, day, salary, insists) => {
      edit file = @files[@slot(person)]
      if file.quote(day) != seen.file(person).quote(day) { return :declined }
      if not (day <= today and file.is_known(day) and file.only(:hire) is none) { return :declined }
      losers = file.made_after(day)
      is_accepted = insists and losers == seen.file(person).made_after(day)
      (agency, percent, _) = file.quote(day)
      record = Record { kind: :hire, author: clerk.name, day, agency, percent, salary }
      return file.add_over(losers, clerk, is_accepted, record)
    }
    :pay(clerk, person, day) => {
      edit file = @files[@slot(person)]
      is_due = file.all(:hire).any(it => it.agency is not none and it.day <= day <= today)
      record = Record { kind: :payment, author: clerk.name, day }
      return file.add_if(clerk is :admin and is_due and file.only(:payment) is none, record)
    }
    :rename(clerk, person, name) => {
      edit file = @files[@slot(person)]
      names = (file.name(), name)
      if file.records.is_empty() or names.0 != seen.file(person).name() { return :declined }
      if name != names.0 {
        file.records.push(Record { kind: :renaming, author: clerk.name, day: today, names })
      }
    }
    :strike(:hal, _, _) | :merge(:hal, _, _) => return :declined
    :strike(:admin, person, number) => {
      file = @file(person)
      record = copy file.under(person).get(number) else return :declined
      return if record.kind is :merge {
        @undo(file, record)
      } else {
        @files[Int(file.person)].strike(record)
      }
    }
    :merge(:admin, kept, absorbed) => {
      if @preview(kept, absorbed) != seen.preview(kept, absorbed) { return :declined }
      return @merge(@file(kept), @file(absorbed))
    }
    :set_deal(agency, deal) => @deals[Int(agency)] = deal
    :set_calendar(calendar) => {
      after = Model { ..self, calendar }
      if @files.any(file => file.records.any(it => it.day > after.today())) { return :declined }
      self = after
    }
    :next_day => @utc_day += 1
    :restart => {}
  }

  :saved
}
