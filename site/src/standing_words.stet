// Where a piece stands, in words.
import locale
import ../../share/standing { RecordedAnswer, Standing }

pub table label_of(standing: Standing) -> Str {
  :no_wishes         => "No wishes yet"
  :undecided         => "Still deciding"
  :waiting(_)        => "Kept for a date"
  :offered(_)        => "Offered"
  :accepted(_)       => "Accepted"
  :handed_over(_, _) => "Handed over"
  :declined          => "Declined"
}

table tone_of(standing: Standing) -> Literal {
  :no_wishes or :undecided or :declined => "warning"
  :waiting(_)                           => "hue-4"
  :offered(_)                           => "primary"
  :accepted(_)                          => "success"
  :handed_over(_, _)                    => ""
}

pub view StandingBadge(standing: Standing) {
  <span class="badge {tone_of(standing)}">{label_of(standing)}</span>
}

pub fn for_maker(standing: Standing) -> Text {
  match standing {
    :no_wishes => "You haven't said who this is for."
    :undecided => "Nobody will be told until you choose when."
    :waiting(date) => "It's kept safe until {locale.date(date, :long)}."
    :offered(to) => "It's offered to {to.name}, who hasn't answered yet."
    :accepted(by) => "{by.name} has accepted it, and will collect it."
    :handed_over(to, at) => "{to.name} has had it since {locale.moment_date(at, :long)}."
    :declined => "Nobody you named could take it. You can choose someone else."
  }
}

pub view RecordedAnswers(answers: [RecordedAnswer]) {
  for i, answer in answers key i {
    verb = if answer.is_acceptance { "accepted" } else { "declined" }
    day = locale.moment_date(answer.at, :long)
    <p class="recorded muted">
      "{answer.therapist} recorded on {day} that {answer.recipient} {verb}."
    </p>
  }
}
