// What a sheet asks under a riddle's clues. Each question is worded together with its answer, and
// both formats print them as they come, so the key answers just what the sheet asks.
import ./english
import ./families { Family }
import ./follow_ups { FollowUp, YearsAgo }

pub data Question { asked: Text, answer: Text }

// The first is always about today's ages, and any follow-up comes after it.
pub fn about(family: Family, ago: YearsAgo?) -> List<Question> {
  today = Question { asked: english.question, answer: english.answer(family) }
  follow_up = FollowUp.of(family, ago) else return [today]
  past = Question {
    asked: english.follow_up_question(family, follow_up),
    answer: english.follow_up_answer(family, follow_up),
  }

  [today, past]
}
