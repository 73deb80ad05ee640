// Asks for a plan, and writes parts of it as text for a test to compare.

import /panda { Studbook }
import /src/advice { Recommendation }
import /src/decisions { Decisions }
import /src/pedigree { Animal }
import /src/plan { Plan }
import /src/policy { Policy }
import ./policies { usual }

pub fn plan_for(
  herd: [Animal],
  decisions: Decisions = Decisions {},
  policy: Policy = usual,
) -> Plan {
  Studbook(herd).plan(policy, decisions)
}

// Each pair with its score, and its standby with his.
pub fn sheet(plan: Plan) -> List<Text> {
  plan.pairs.map(planned => {
    standby = planned.standby.map(other => with_score(other)) else "nobody"
    "#{planned.pair.female} {with_score(planned.pair)} or {standby}"
  })
}

fn with_score(pair: Recommendation) -> Text { "#{pair.male} {pair.score}" }

pub fn shares(plan: Plan) -> List<Text> {
  plan.founders_after.map(contribution => "{contribution.founder} {contribution.share}").sorted()
}
