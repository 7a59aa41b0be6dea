// Asks the rider about a doubtful reading. Nothing is recorded until she answers.
import locale
import ../entering
import ../outlook
import ../rules/doubt { Doubt, Mismatch }
import ../rules/entry { Event, Fit }
import ../rules/units { Reading, exact, tenths }

pub view Question(doubt: Doubt, reading: Reading, on.back, on.accept_leap) {
  <div class="stack question">
    match doubt {
      :out_of_order(index) => <OutOfOrder landmark={index} reading={reading}/>
      :passed(mismatch) => {
        <AgainstNotes mismatch={mismatch} reading={reading}>
          "An earlier reading had put you beyond it. "
        </AgainstNotes>
        <CheckReading on.choose={on.back()}/>
        // To the ride, the way past a landmark and back is a detour like any other. So this records
        // the same as "Yes, after a detour", but she wouldn't look for it under those words.
        <Answer label="Yes, I rode back to it" on.choose={match_after_detour(mismatch, reading)}>
          "Count the way past it and back as a detour."
        </Answer>
        <WaysToMatch mismatch={mismatch} reading={reading}/>
      }
      :far_from_notes(mismatch) => {
        <AgainstNotes mismatch={mismatch} reading={reading}/>
        <CheckReading on.choose={on.back()}/>
        <WaysToMatch mismatch={mismatch} reading={reading}/>
      }
      :leap(distance) => {
        <h2>"That’s a long way"</h2>
        <p role="alert">
          "{exact(reading)} is {outlook.unit.show(distance)} on from your last reading."
        </p>
        <CheckReading on.choose={on.back()}/>
        <Answer label="It’s right" on.choose={on.accept_leap()}>"Use it as it is."</Answer>
      }
    }
  </div>
}

view OutOfOrder(landmark: Size, reading: Reading) {
  live name = outlook.name_of(landmark)
  live earlier = outlook.ride.matches.find(landmark)
  live later = outlook.ride.matches.all.filter(it => it.landmark > landmark)
  live later_names = locale.list(@later.map(it => outlook.name_of(it.landmark)))
  live dropped = if @later.is_empty() { "" } else { " This unmatches {@later_names}." }
  live since = if @earlier is none and @later.first() is some(next) {
    outlook.name_of(next.landmark)
  } else {
    "then"
  }

  <h2>"Is this really {@name}?"</h2>
  <p role="alert">
    if @earlier is some(earlier) {
      "You already matched it, at {tenths(earlier.odometer)}."
    } else {
      "The notes put it before {@later_names}, which you’ve already matched."
    }
  </p>
  <Answer label="No, keep my matches" is_safe={true} on.choose={entering.close()}>
    "Nothing changes."
  </Answer>
  <Answer
    label="Yes, I rode back to it"
    on.choose={entering.enter(said_yes(landmark, :ridden_back, reading))}
  >
    "All you’ve ridden since {@since} becomes a detour.{@dropped}"
  </Answer>
  <Answer
    label="Yes, I was wrong before"
    on.choose={entering.enter(said_yes(landmark, :overruling, reading))}
  >
    "Match it here, at {exact(reading)}.{@dropped}"
  </Answer>
}

// `children` are any other reason to ask.
view AgainstNotes(mismatch: Mismatch, reading: Reading, children: view() = view() {}) {
  live miss = reading - mismatch.expected

  <h2>"Is this really {outlook.name_of(mismatch.landmark)}?"</h2>
  <p role="alert">
    children()
    if @miss != 0 {
      "{exact(reading)} is {outlook.unit.show(@miss.abs())} {if @miss > 0 { "later" } else { "sooner" }} than the notes would have it."
    }
  </p>
}

view WaysToMatch(mismatch: Mismatch, reading: Reading) {
  if mismatch.excess > 0 {
    <Answer label="Yes, after a detour" on.choose={match_after_detour(mismatch, reading)}>
      "Count the extra {outlook.unit.show(mismatch.excess)} as a detour that I didn’t mark."
    </Answer>
  }
  <Answer label="Yes, the notes are off" on.choose={match_as_read(mismatch, reading)}>
    "Match it here."
  </Answer>
}

view CheckReading(on.choose) {
  <Answer label="Check the reading" is_safe={true} on.choose={on.choose()}>
    "Go back and retype it."
  </Answer>
}

// The answer that changes nothing has the focus, so that a second press of Enter does no harm.
view Answer(label: Str, is_safe: Bool = false, children: view(), on.choose) {
  <button type="button" class.primary={is_safe} autofocus={is_safe} on.click={on.choose()}>
    <strong>{label}</strong>
    <small>children()</small>
  </button>
}

fn match_after_detour(mismatch: Mismatch, reading: Reading) {
  entering.enter(:read(reading, :landmark(mismatch.landmark, :after_detour(mismatch.excess))))
}

fn match_as_read(mismatch: Mismatch, reading: Reading) {
  entering.enter(:read(reading, :landmark(mismatch.landmark, :in_order)))
}

// Her yes to a landmark that's out of order. By the claims in app.stet, nothing else can overrule.
fn said_yes(landmark: Size, fit: Fit, reading: Reading) -> Event {
  :read(reading, :landmark(landmark, fit))
}
