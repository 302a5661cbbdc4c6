// A candidate's entries, newest first.
import icons { Icon }
import locale
import ../../src/account { Me }
import ../../src/history { Happening, History, Line, Sender, Signature }
import ../../src/identity { Identity }
import ./senders { sender_of }
import ./strike_dialog { StrikeDialog }
import ./words

pub view HistoryList(person: History, me: Me) {
  <ol class="history">
    for line in person.lines.reversed() key (line.link, line.number) {
      <HistoryLine person={person} line={line} me={me}/>
    }
  </ol>
}

view HistoryLine(person: History, line: Line, me: Me) {
  live sender = sender_of(line.what)
  live subject = "{headline(line.what)} on {locale.date(line.day)}"
  var is_striking = false

  <li class="tint-{@sender?.agency.tint else 0}" class.struck={line.struck is not none}>
    <time datetime="{line.day}">{locale.date(line.day)}</time>
    <span class="symbol"><Symbol what={line.what}/></span>
    <div class="story">
      <strong>{headline(line.what)}</strong>
      <p class="detail">{detail(line.what, me.currency)}</p>
      if line.address is some(address) { <p>"Came under {address}."</p> }
      if @sender is some(sender) and sender.name != person.name {
        <p>"They gave the name {sender.name}."</p>
      }
      if not line.note.is_blank() { <p class="note">{line.note}</p> }
      <small>"Recorded by {signed(line.recorded, me)}"</small>
      if line.struck is some(strike) {
        <p class="danger">"Struck out by {signed(strike.signature, me)}: {strike.reason}"</p>
      }
    </div>
    if line.may_strike {
      <button
        class="ghost small"
        aria-label="Strike out: {@subject}"
        on.click={@is_striking = true}
      >
        "Strike out"
      </button>
    }
    if @is_striking {
      <StrikeDialog
        id={line.link}
        number={line.number}
        subject={@subject}
        refused={refused_during(line.what, person.lines)}
        is_merge={line.what is :merge(_, _)}
        on.close={@is_striking = false}
      />
    }
  </li>
}

// The agencies with a refusal dated in an application's period, once each.
fn refused_during(what: Happening, lines: [Line]) -> List<Text> {
  :application(period, _) = what else return []
  var names = List<Text>()
  for line in lines {
    :refused_submission(Sender { agency, .. }) = line.what else continue
    if period.covers(line.day) and not names.has(agency.name) { names.push(agency.name) }
  }

  names
}

view Symbol(what: Happening) {
  match what {
    :introduction(_, _, _) => <Icon name={icons.shield_check}/>
    :overturned_introduction(_, _, _) => <Icon name={icons.shield_off}/>
    :refused_submission(_) => <Icon name={icons.x}/>
    :application(_, _) => <Icon name={icons.inbox}/>
    :interview => <Icon name={icons.messages_square}/>
    :hire(_, _) => <Icon name={icons.badge_check}/>
    :payment => <Icon name={icons.receipt_text}/>
    :renaming(_, _) => <Icon name={icons.pencil}/>
    :merge(_, _) => <Icon name={icons.merge}/>
  }
}

fn headline(what: Happening) -> Text {
  match what {
    :introduction(sender, _, _) => "{sender.agency.name} introduced them for {sender.position}"
    :overturned_introduction(sender, _, _) | :refused_submission(sender) =>
      "{sender.agency.name} submitted them for {sender.position}"
    :application(_, _) => "Applied directly"
    :interview => "Interviewed"
    :hire(position, _) => "Hired as {position}"
    :payment => "Fee paid"
    :renaming(_, _) => "Name corrected"
    :merge(_, _) => "Merged"
  }
}

fn detail(what: Happening, currency: Str) -> Text {
  match what {
    :introduction(_, period, rate) =>
      "Protected through {locale.date(period.last)}, at {words.percent(rate)}."
    :overturned_introduction(_, _, true) =>
      "Overturned by a merge, since they were already known under another address."
    :overturned_introduction(_, _, false) =>
      "Overturned by a direct application or a hire that came first."
    :refused_submission(_) => "Earns nothing, since they were already known."
    :application(_, some(in_force)) => "In force {words.period(in_force)}."
    :application(_, none) => "Never in force, since an agency's earlier introduction outlasts it."
    :interview | :payment => ""
    :renaming(old_name, new_name) => "From “{old_name}” to “{new_name}”."
    :merge(kept, absorbed) => "{named(absorbed)} into {named(kept)}."
    :hire(_, it) => "On {words.amount(it.salary, currency)} a year, credited to {it.credit?.agency.name else "no agency"}."
  }
}

fn named(person: Identity) -> Text { "{person.name} ({person.emails.join(", ")})" }

fn signed(signature: Signature, me: Me) -> Text {
  "{signature.name} on {locale.date_time(signature.at, zone: me.zone)}"
}
