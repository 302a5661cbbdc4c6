// A plain model of the register, written from NOTES.md. It imports none of the real code. A day is
// a day of March, and money is in cents.

pub type Agency = north | west | east
pub type Person = jane | omar
pub type Clerk = admin | hal

pub type Action =
  | submit(Agency, Person)
  | apply(Clerk, Person, day: Int, insists: Bool)
  | interview(Clerk, Person, day: Int)
  | hire(Clerk, Person, day: Int, salary: Int, insists: Bool)
  | pay(Clerk, Person, day: Int)
  | rename(Clerk, Person, name: Text)
  | strike(Clerk, Person, number: Int)
  | set_deal(Agency, Deal)
  | set_calendar(Calendar)
  | next_day
  | restart

pub data Deal { percent: Int = 20, is_paused: Bool = false, limit: Int = 50 }

// While a scene runs, it's a day earlier in Honolulu than in UTC.
pub data Calendar {
  introduction_days: Int = 3,
  application_days: Int = 2,
  is_honolulu: Bool = false,
}

// A submission that's refused is still saved. An action that's declined isn't.
pub type Answer = saved | declined | protected | hired | ended | overturned | refused

pub type Kind = introduction | refusal | application | interview | hire | payment | renaming

pub data Record {
  kind: Kind,
  author: Text,
  day: Int,
  last: Int = 0,           // of a period
  agency: Agency? = none,  // that submitted, or is credited
  percent: Int = 0,
  salary: Int = 0,
  names: (Text, Text) = ("", ""),  // the old and the new
  is_struck: Bool = false,
}

pub fn Record.fee(self) -> Int { (@salary * @percent + 50) / 100 }

pub data File { records: List<Record> = [] }

pub fn File.all(self, kind: Kind) -> List<Record> {
  @records.filter(it => it.kind == kind and not it.is_struck)
}

pub fn File.only(self, kind: Kind) -> Record? { copy @all(kind).first() }

// Whoever records someone first calls them after themselves.
pub fn File.name(self) -> Text {
  if @all(:renaming).last() is some(latest) { return latest.names.1 }
  "{@records.first()?.author else "nobody"}'s name"
}

pub fn File.is_overturned(self, introduction: Record) -> Bool {
  @all(:application).any(it => it.day < introduction.day <= it.last)
    or @all(:hire).any(it => it.day < introduction.day)
}

pub fn File.standing(self) -> List<Record> {
  @all(:introduction).filter(it => not @is_overturned(it))
}

// Those that an application for these days would overturn.
pub fn File.at_risk(self, day: Int, last: Int) -> List<Record> {
  @standing().filter(it => day < it.day <= last)
}

// Those that a hire on this day would overturn.
pub fn File.made_after(self, day: Int) -> List<Record> { @standing().filter(it => day < it.day) }

pub fn File.holders(self, day: Int) -> List<Record> {
  @standing().filter(it => it.day <= day <= it.last)
}

pub fn File.is_direct(self, day: Int) -> Bool {
  @holders(day).is_empty() and @all(:application).any(it => it.day <= day <= it.last)
}

pub fn File.outcome(self, submission: Record, today: Int) -> Answer {
  if submission.kind is :refusal { return :refused }
  if @is_overturned(submission) { return :overturned }
  if @all(:hire).any(it => it.day <= submission.last) { return :hired }
  if today <= submission.last { :protected } else { :ended }
}

fn File.submit(edit self, asked: Record) -> Answer {
  today = asked.day
  running = (@standing() + @all(:application)).filter(it => today <= it.last)
  if running.is_empty() and @all(:hire).is_empty() {
    @records.push(asked)
    return :protected
  }

  if running.last_where(it => it.agency == asked.agency) is some(own) {
    return @outcome(own, today)
  }

  refusal = Record { kind: :refusal, author: asked.author, day: today, agency: asked.agency }
  if not @records.has(refusal) { @records.push(refusal) }
  :refused
}

fn File.add_if(edit self, is_allowed: Bool, record: Record) -> Answer {
  if not is_allowed { return :declined }
  @records.push(record)
  :saved
}

fn File.is_known(self, day: Int) -> Bool {
  @records.any(it => it.day <= day and not it.is_struck and it.kind is not :renaming)
}

fn File.strike(edit self, number: Int) -> Answer {
  record = @records.get(number) else return :declined
  if record.is_struck or record.kind is :introduction | :refusal | :renaming { return :declined }
  if record.kind is :application and @only(:hire) is not none { return :declined }
  if record.kind is :hire and @only(:payment) is not none { return :declined }

  var after = copy self
  after.records[number].is_struck = true
  if after.standing().any(it => after.holders(it.day).size > 1) { return :declined }
  self = after
  :saved
}

// Who a hire on this day would credit, at what percentage, and whether it would count as direct.
fn File.quote(self, day: Int) -> (Agency?, Int, Bool) {
  holders = @holders(day)
  (holders.first()?.agency, holders.first()?.percent else 0, @is_direct(day))
}

pub data Model {
  utc_day: Int = 1,
  calendar: Calendar = Calendar {},
  deals: List<Deal> = [Deal {}, Deal {}, Deal {}],  // by Agency
  files: List<File> = [File {}, File {}],           // by Person
}

pub fn Model.today(self) -> Int {
  if @calendar.is_honolulu { @utc_day - 1 } else { @utc_day }
}

pub fn Model.left(self, agency: Agency) -> Int {
  sent = @files.flat_map(file => file.all(:introduction) + file.all(:refusal))
  max(0, @deals[Int(agency)].limit - sent.count(it => it.agency == agency and it.day == @today()))
}

// `seen` is the register as it was when the screen was loaded, which is earlier only in a race.
pub fn Model.act(edit self, action: Action, seen: Model) -> Answer {
  today = @today()
  match action {
    :submit(agency, person) => {
      Deal { percent, is_paused, .. } = @deals[Int(agency)]
      if is_paused or @left(agency) == 0 { return :declined }
      last = today + @calendar.introduction_days - 1
      asked = Record { kind: :introduction, author: agency.name, day: today, last, agency, percent }
      return @files[Int(person)].submit(asked)
    }
    :apply(clerk, person, day, insists) => {
      last = day + @calendar.application_days - 1
      edit file = @files[Int(person)]
      losers = file.at_risk(day, last)
      is_accepted = insists and losers == seen.files[Int(person)].at_risk(day, last)
      if not losers.is_empty() and not (is_accepted and clerk is :admin) { return :declined }
      record = Record { kind: :application, author: clerk.name, day, last }
      return file.add_if(today - 730 <= day <= today and file.only(:hire) is none, record)
    }
    :interview(clerk, person, day) => {
      edit file = @files[Int(person)]
      record = Record { kind: :interview, author: clerk.name, day }
      return file.add_if(day <= today and file.is_known(day), record)
    }
    :hire(clerk, person, day, salary, insists) => {
      edit file = @files[Int(person)]
      if file.quote(day) != seen.files[Int(person)].quote(day) { return :declined }
      losers = file.made_after(day)
      is_accepted = insists and losers == seen.files[Int(person)].made_after(day)
      if not losers.is_empty() and not (is_accepted and clerk is :admin) { return :declined }
      (agency, percent, _) = file.quote(day)
      record = Record { kind: :hire, author: clerk.name, day, agency, percent, salary }
      return file.add_if(day <= today and file.is_known(day) and file.only(:hire) is none, record)
    }
    :pay(clerk, person, day) => {
      edit file = @files[Int(person)]
      is_due = file.all(:hire).any(it => it.agency is not none and it.day <= day <= today)
      record = Record { kind: :payment, author: clerk.name, day }
      return file.add_if(clerk is :admin and is_due and file.only(:payment) is none, record)
    }
    :rename(clerk, person, name) => {
      edit file = @files[Int(person)]
      names = (file.name(), name)
      if file.records.is_empty() or names.0 != seen.files[Int(person)].name() { return :declined }
      if name != names.0 {
        file.records.push(Record { kind: :renaming, author: clerk.name, day: today, names })
      }
    }
    :strike(:hal, _, _) => return :declined
    :strike(:admin, person, number) => return @files[Int(person)].strike(number)
    :set_deal(agency, deal) => @deals[Int(agency)] = deal
    :set_calendar(calendar) => {
      after = Model { ..self, calendar }
      if @files.any(file => file.records.any(it => it.day > after.today())) { return :declined }
      self = after
    }
    :next_day => @utc_day += 1
    :restart => {}
  }

  :saved
}
