// Sets out a settlement as the steps of a worked example.
import ./clauses { Requirement }
import ./money { dollars }
import ./settlement { Line, total_paid }
import ./terms { Id, Term, find_term }

pub table Step | label: Str {
  loss         | "The loss"
  uncovered    | "Not covered"
  depreciation | "Depreciation"
  penalty      | "Coinsurance penalty"
  deductible   | "Deductible"
  over_limit   | "Over the limit"
  paid         | "The policy pays"
  unpaid       | "The client bears"
}

pub fn Step.is_subtracted(self) -> Bool { self is not (:loss | :paid | :unpaid) }

pub fn Step.amount(self, lines: [Line]) -> Int {
  claim if self == :loss { result == lines.sum(line => line.assessed.damage.amount) }
  claim if self == :paid { result == lines.sum(line => line.paid) }

  match self {
    :loss => lines.sum(line => line.assessed.damage.amount)
    :uncovered => lines.sum(line => line.assessed.uncovered())
    :depreciation => lines.sum(line => line.assessed.depreciated)
    :penalty => lines.sum(line => line.assessed.penalty)
    :deductible => lines.sum(line => line.deducted)
    :over_limit => lines.sum(line => line.over_limit())
    :paid => total_paid(lines)
    :unpaid => lines.sum(line => line.assessed.damage.amount - line.paid)
  }
}

// A client who checks a worked example's arithmetic finds no dollar missing.
pub proof fn steps_add_up(lines: [Line]) {
  claim Step.loss.amount(lines)
      - Step.uncovered.amount(lines)
      - Step.depreciation.amount(lines)
      - Step.penalty.amount(lines)
      - Step.deductible.amount(lines)
      - Step.over_limit.amount(lines)
    == Step.paid.amount(lines)
  claim Step.paid.amount(lines) + Step.unpaid.amount(lines) == Step.loss.amount(lines)
}

// The names of the terms that take something off at this step.
pub fn Step.reasons(self, lines: [Line], terms: [Term]) -> List<Text> {
  var names = List<Text>()
  for line in lines {
    name = @reason(line, terms) else continue
    if not names.has(name) { names.push(name) }
  }

  names
}

fn Step.reason(self, line: Line, terms: [Term]) -> Text? {
  match (self, line.assessed.cover) {
    (:uncovered, :missing) => "No coverage applies"
    (:uncovered, :excluded(id)) => name_of(terms, id)
    (:depreciation, _) if line.assessed.depreciated > 0 =>
      name_of(terms, try line.assessed.cash_value)
    (:penalty, _) if line.assessed.penalty > 0 => "{try name_of(terms, try line.assessed.coinsurance)}: {try requirement_text(try line.assessed.requirement, terms)}"
    (:deductible, _) if line.deducted > 0 => name_of(terms, try line.deductible)
    (:over_limit, _) => name_of(terms, try line.capped_by)
    else => none
  }
}

pub fn requirement_text(requirement: Requirement, terms: [Term]) -> Text? {
  Requirement { coverage, limit, required } = requirement
  "{try name_of(terms, coverage)} has {dollars(limit)} against a required {dollars(required)}"
}

fn name_of(terms: [Term], id: Id) -> Text? { find_term(terms, id)?.name }
