// The passages that the report and the one-page summary word alike.

import unicode
import ./draft { Turns }
import ./kiln { Kiln }
import ./prospects { Lead }
import ./verdict { Verdict, compare }
import ./ways { Ways }

pub fn protected_line(kiln: Kiln) -> Text {
  names = kiln.workshops.filter(workshop => workshop.is_protected).map(workshop => workshop.name)
  "Protected: {names.join(", ")}"
}

pub fn better_ways(kiln: Kiln, ways: Ways) -> Text {
  var verdicts = List<List<Text>>()
  for id, workshop in kiln.workshops {
    verdicts.push(["  {workshop.name}", describe_verdict(compare(id, ways))])
  }

  """
    The better way for each workshop, by its own ranking:
    {unicode.format_table(verdicts, [])}
    """
}

fn describe_verdict(verdict: Verdict) -> Text {
  match verdict {
    :same => "no difference"
    :only_safer(safer) => "the same chance of each position, but {risk_note(safer)}"
    :better(turns) => turns.label
    :better_but_riskier(better, safer) => "{better.label}, but {risk_note(safer)}"
    :mixed(straight, back_and_forth) => {
      "it depends: {Turns.straight.label} for its {top_choices(straight)}, "
        + "{Turns.back_and_forth.label} for its {top_choices(back_and_forth)}"
    }
  }
}

fn risk_note(safer: Turns) -> Text { "{safer.label} leaves it short less often" }

pub fn top_choices(lead: Lead) -> Text {
  if lead.top == 1 { "top choice" } else { "top {lead.top}" }
}
