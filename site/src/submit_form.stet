// Where a recruiter submits a candidate, and gets the answer.
import icons { Icon }
import ../../src/register/agency_view { Submission }
import ../../src/submissions
import ./forms { Field }
import ./words

// It can still be sent with none left, since a screen may stay open past midnight.
pub view SubmitForm(left: Int) {
  var answer: Submission? = none

  <form
    class="card wide-form"
    on.submit={
      @answer = none
      // allow(unchecked-edit): the fields start blank, and a submission replaces nothing.
      @answer = await Server.submissions.submit(form)
      if @answer?.is_repeat == false { form.reset() }
    }
  >
    <hgroup>
      <h2>"Submit a candidate"</h2>
      <p>"Your agency has {left.with_noun("submission", "submissions")} left today."</p>
    </hgroup>
    <div class="field-row">
      <Field label="Email address" name="address" type="email" required autocomplete="off"/>
      <Field label="Full name" name="name" required autocomplete="off"/>
      <Field label="For the position of" name="position" required/>
    </div>
    <div class="field-and-button">
      <Field label="Note to the employer (optional)" name="note" autocomplete="off"/>
      <button class="primary"><Icon name={icons.send}/>"Submit"</button>
    </div>
    <div role="status" class="answer stack">
      if @answer is some(answer) { <Answer submission={answer}/> }
      if @answer?.is_repeat == true {
        <p class="alert warning">
          "That answers your agency's earlier submission. What you've just typed wasn't sent to the employer."
        </p>
      }
    </div>
  </form>
}

view Answer(submission: Submission) {
  if submission.outcome is :hired {
    <div class="verdict good">
      <Icon name={icons.badge_check}/>
      <strong>"{submission.name} has already been hired"</strong>
      <p>"Your earlier introduction earned the fee."</p>
    </div>
  } else if submission.period is some(period) and submission.rate is some(rate) {
    <div class="verdict good">
      <Icon name={icons.shield_check}/>
      <strong>"Your introduction of {submission.name} stands"</strong>
      <p>"It's protected {words.period(period)}, at {words.percent(rate)}."</p>
    </div>
  } else {
    <div class="verdict bad">
      <Icon name={icons.shield_x}/>
      <strong>"The employer already knows {submission.name}"</strong>
      <p>"Your submission is on record, but won't earn a fee."</p>
    </div>
  }
}
