// Plays the model's actions through the real routes, with the calls that the page would make.
import calls { Edit, Seen }
import extra/data_table { Query }
import server/scenarios { Call, Reply, TestClient }
import ../share/money { Money, Percent }
import ./agencies { Details }
import ./candidates
import ./employer { TermsForm }
import ./entries
import ./fees
import ./hires
import ./history
import ./merges { Preview }
import ./model { Action, Agency, Answer, Calendar, Clerk, Model, Person, Record }
import ./office {
  add_agency, as_email, correcting, invited, made_up_fee, made_up_preview, new_recruiter, pass_days,
  signed_in,
}
import ./read_back { standing_on }
import ./register/dates { march }
import ./settlement { Settlement }
import ./submissions

pub data Stage {
  admin: TestClient,
  hal: TestClient,
  recruiters: List<TestClient>,  // by Agency, whose name they have
  model: Model = Model {},
}

pub fn open_stage() -> Stage {
  admin = signed_in("admin")
  recruiters = Agency.all.map(it => new_recruiter(it.name, add_agency(admin, it.name)))
  var stage = Stage { hal: invited("hal", :staff).0, admin, recruiters }
  stage.act(:set_calendar(Calendar {}))
  stage
}

// Takes an action on the server and in the model, and expects the same answer from both.
pub fn Stage.act(edit self, action: Action) {
  if action is :next_day { pass_days(1) }
  if action is :restart {
    scenarios.power_loss()
    scenarios.start([])
  }

  answer = if @prepare(action) is some(call) { answer_in(call.send(), action) } else { :saved }
  seen = copy @model
  expect (action, answer) == (action, @model.act(action, seen))
}

pub fn answer_in(reply: Reply, action: Action) -> Answer {
  if reply.status() is 400 and reply.contains("would overturn") { return :warned }
  if reply.status() is 403 and reply.contains("Ask an admin") { return :sent_to_admin }
  if reply.status() is 400 | 403 | 404 | 409 { return :declined }
  expect reply.status() == 200
  if action is not :submit(_, _) { return :saved }
  Answer.from_name(reply.text_at("outcome")) else panic("the model has every outcome")
}

// Loads what the action's screen would show, and returns its write, unsent. Every text that's typed
// has its author's name in it, so that one which turns up in the wrong place is noticed.
pub fn Stage.prepare(self, action: Action) -> Call? {
  match action {
    :submit(agency, person) => {
      (author, address) = (agency.name, as_email("{person.name}+{agency.name}@example.org"))
      @recruiters[Int(agency)].new_call(
        Server.submissions.submit(address, "{author}'s name", "{author}'s job", "{author}'s note")
      )
    }
    :apply(clerk, person, day, insists) => {
      address = as_email("{person.name}+{clerk.name}@example.org")
      (name, note) = ("{clerk.name}'s name", "{clerk.name}'s note")
      losers = @model.file(person).at_risk(day, day + @model.calendar.application_days - 1)
      accepted = if insists { some(warning(losers, "application")) } else { none }
      @client(clerk)
        .new_call(Server.entries.add_application(address, name, march(day), note, accepted))
    }
    :interview(clerk, person, day) => @client(clerk)
      .new_call(Server.entries.add_interview(@link_of(person), march(day), "{clerk.name}'s note"))
    :hire(clerk, person, day, cents, insists) => {
      (id, salary) = (@link_of(person), Money.units(cents))
      var quoted = Settlement { day: march(day), salary, credit: none, was_direct: false }
      if id != unknown_id {
        quoted = @hal.send(Server.hires.quote(id, march(day), salary))
      }

      losers = @model.file(person).made_after(day)
      accepted = if insists { some(warning(losers, "hire")) } else { none }
      @client(clerk).new_call(Server.hires.add(id, Seen.of(quoted), "{clerk.name}'s job", accepted))
    }
    :pay(clerk, person, day) => {
      (id, listed) = (@id_of(person), @hal.send(Server.fees.list()))
      owed = copy listed.first_where(it => it.id == id) else made_up_fee(id)
      @client(clerk).new_call(Server.fees.pay(Seen.of(owed), march(day), "{clerk.name}'s note"))
    }
    :rename(clerk, person, name) =>
      @client(clerk).new_call(correcting(@link_of(person), @model.file(person).name(), name))
    :strike(clerk, person, number) =>
      @client(clerk).new_call(Server.entries.strike_out(@link_of(person), number, "A slip"))
    :merge(clerk, kept, absorbed) => @client(clerk)
      .new_call(Server.merges.add(Seen.of(@preview(kept, absorbed)), "{clerk.name}'s note"))
    :set_deal(agency, deal) => {
      saved = copy @admin.send(Server.agencies.list())[Int(agency)]
      rate = Percent.units(deal.percent * 100)
      typed = Details {
        name: agency.name,
        rate,
        is_paused: deal.is_paused,
        daily_limit: deal.limit,
      }

      @admin.new_call(Server.agencies.update(saved.id, Edit.of(saved.details, typed)))
    }
    :set_calendar(Calendar { introduction_days, application_days, is_honolulu }) => {
      saved = @admin.send(Server.employer.current_terms())
      zone: Text = if is_honolulu { "Pacific/Honolulu" } else { "UTC" }
      typed = TermsForm { introduction_days, application_days, currency: "USD", zone }
      @admin.new_call(Server.employer.set_terms(Edit.of(saved, typed)))
    }
    :next_day | :restart => none
  }
}

// Loads a merge's preview, which has to name the model's losers. If there's none, it makes one up.
fn Stage.preview(self, kept: Person, absorbed: Person) -> Preview {
  (id, other_id) = (@link_of(kept), @link_of(absorbed))
  shown = @admin.send(Server.merges.preview(id, other_id)) catch _ {
    return made_up_preview(id, other_id)
  }

  (whole, losers) = @model.file(kept).joined(@model.file(absorbed), @model.turn)
  expect shown.losers.map(it => (copy it.agency.name, it.day))
    == losers.map(it => (copy it.author, march(it.day)))
  expect (shown.refusal is none) == whole.may_be_merged()
  if shown.refusal is none { expect shown.standing == standing_on(whole, @model.today()) }
  shown
}

// The warning that the model expects. The server accepts no other.
fn warning(losers: [Record], cause: Str) -> Text {
  told = losers.map(it => "On {march(it.day)}, {it.author} was told that its introduction stands. ")
  ending = if losers.size == 1 { "it." } else { "them." }
  "{told.join("")}This earlier {cause} would overturn {ending}"
}

fn Stage.client(self, clerk: Clerk) -> TestClient {
  if clerk is :admin { @admin } else { @hal }
}

pub const unknown_id = "nobody"

pub fn Stage.id_of(self, person: Person) -> Text {
  found = @hal.send(Server.candidates.list(Query { search: person.name })).page.rows
  expect found.size <= 1
  found.first()?.id else unknown_id
}

// The id that this address had before any merge.
pub fn Stage.link_of(self, person: Person) -> Text {
  id = @id_of(person)
  if @model.file(person).person == person { return id }
  for line in @hal.send(Server.history.get(id)).lines {
    if line.what is :merge(_, absorbed) and absorbed.emails[0].starts_with(person.name) {
      return absorbed.id
    }
  }

  panic("a merge should name them")
}
