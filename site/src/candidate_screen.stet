// One candidate: who holds them, and how that came about.
import icons { Icon }
import router
import ../../src/account
import ../../src/history { History }
import ./application_dialog { ApplicationDialog }
import ./hire_dialog { HireDialog }
import ./history_list { HistoryList }
import ./interview_dialog { InterviewDialog }
import ./layout { Shell }
import ./merge_dialog { MergeDialog }
import ./name_dialog { NameDialog }
import ./timeline { Timeline }
import ./verdict { FeeVerdict, StandingVerdict }

type Recording = application | interview | hire | name | merge

view CandidateScreen(id: Text) at "/candidates/{id}" in Shell {
  live me = await Server.account.me()
  live person = await Server.history.get(id)
  var recording: Recording? = none

  // A link to someone who has been merged into this candidate leads here.
  task forward {
    restart on @person.id

    if @person.id != id { router.replace("/candidates/{@person.id}") }
  }

  <title>{@person.name}</title>
  <header>
    <hgroup>
      <h1>{@person.name}</h1>
      <p>{@person.email}</p>
      if not @person.other_emails.is_empty() { <p>"Also {@person.other_emails.join(", ")}"</p> }
    </hgroup>
    <div class="row">
      <button class="ghost" on.click={@recording = :name}>
        <Icon name={icons.pencil}/>"Correct the name"
      </button>
      if @me.is_admin {
        <button class="ghost" on.click={@recording = :merge}>
          <Icon name={icons.merge}/>"Merge with another"
        </button>
      }
      if @person.settlement is none {
        <button on.click={@recording = :application}>"Record an application"</button>
        <button on.click={@recording = :interview}>"Record an interview"</button>
        <button class="primary" on.click={@recording = :hire}>
          <Icon name={icons.badge_check}/>"Record a hire"
        </button>
      }
    </div>
  </header>
  <Namesakes person={@person}/>
  if @person.settlement is some(settlement) {
    <FeeVerdict settlement={settlement} currency={@me.currency} is_paid={@person.is_paid}/>
    <Timeline lines={@person.lines} marked_day={settlement.day} marked_as="Hired"/>
  } else {
    <StandingVerdict standing={@person.standing} me={@me}/>
    <Timeline lines={@person.lines} marked_day={@me.today} marked_as="Today"/>
  }
  <section>
    <h2>"History"</h2>
    <HistoryList person={@person} me={@me}/>
  </section>
  if @recording is some(kind) {
    match kind {
      :application => <ApplicationDialog
        today={@me.today}
        known_name={@person.name}
        known_email={@person.email}
        on.close={@recording = none}
      />
      :interview => <InterviewDialog id={id} today={@me.today} on.close={@recording = none}/>
      :hire => <HireDialog person={@person} me={@me} on.close={@recording = none}/>
      :merge => <MergeDialog person={@person} me={@me} on.close={@recording = none}/>
      :name => <NameDialog person={@person} on.close={@recording = none}/>
    }
  }
}

view Namesakes(person: History) {
  for other in person.namesakes.listed {
    <div class="alert warning">
      <p>
        "Someone with the same name is in the register as "
        <a href="/candidates/{other.id}">{other.email}</a>
        ". If that's the same person, check who holds them there too."
      </p>
    </div>
  }
  if person.namesakes.unlisted > 0 {
    <div class="alert warning">
      <p>
        "The register has {person.namesakes.unlisted.with_commas()} more with that name. "
        <a href="/candidates?search={person.name.replace(",", " ")}">"Search for them"</a>
      </p>
    </div>
  }
}
