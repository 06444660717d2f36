// Helpers for the tests of payments.
import shares { Allotment }

pub fn amounts_in(allotments: [Allotment]) -> List<Int> { allotments.map(paid => paid.amount) }

pub fn last_line(text: Text?) -> Text { text?.lines().last() else panic("there's an explanation") }
