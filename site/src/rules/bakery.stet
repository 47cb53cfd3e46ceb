// The comparison that a first visit opens with. The client and the insurers are made up.
import ./comparison { Comparison, PricedOption }
import ./money { Dollars }
import ./policy { Endorsement, Policy }
import ./terms { Id, Item, Peril, Rule, Scope, Term }

const building = 1
const equipment = 2
const stock = 3
const income = 4
const signs = 5
const records = 6

const property: List<Id> = [building, equipment, stock]
const flood: List<Peril> = [:flood]
const physical: List<Peril> = [:fire, :wind, :flood, :sewer, :pipe, :earthquake, :vandalism]

pub fn bakery() -> Comparison {
  Comparison {
    client: "Millrace Bakery",
    items: [
      Item { id: building, name: "Building", value: 2_400_000, perils: physical },
      Item {
        id: equipment,
        name: "Equipment",
        value: 900_000,
        perils: physical + [:theft, :breakdown],
      },
      Item { id: stock, name: "Stock", value: 300_000 },
      Item {
        id: income,
        name: "Business income",
        value: 1_400_000,
        perils: physical + [:breakdown],
      },
      Item { id: signs, name: "Outdoor signs", value: 12_000, perils: [:wind, :vandalism] },
      Item { id: records, name: "Computer data", value: 40_000, perils: [:breakdown] },
    ],
    expiring: expiring(),
    renewal: renewal(),
    options: options(),
  }
}

fn term(id: Id, name: Str, rule: Rule, on: List<Id> = [], perils: List<Peril> = []) -> Term {
  Term { id, name, rule, scope: Scope { perils, items: on } }
}

fn expiring() -> Policy {
  Policy {
    insurer: "Harbor Mutual",
    premium: 31_400,
    terms: [
      term(10, "Building", :coverage(2_400_000), on: [building]),
      term(11, "Business personal property", :coverage(1_200_000), on: [equipment, stock]),
      term(12, "Business income", :coverage(1_400_000), on: [income]),
      term(13, "Outdoor signs", :coverage(2500), on: [signs]),
      term(14, "Standard deductible", :deductible(:flat(5000))),
      term(15, "Sewer backup limit", :shared_limit(100_000), perils: [:sewer]),
      term(16, "Flood exclusion", :exclusion, perils: flood),
      term(17, "Earthquake exclusion", :exclusion, perils: [:earthquake]),
      term(18, "Power failure exclusion", :exclusion, perils: [:outage]),
    ],
    endorsements: [
      Endorsement {
        id: 20,
        name: "Flood endorsement",
        deletes: [16],
        adds: [
          term(21, "Flood property limit", :shared_limit(1_500_000), on: property, perils: flood),
          term(22, "Flood income limit", :shared_limit(500_000), on: [income], perils: flood),
          term(23, "Flood deductible", :deductible(:flat(25_000)), perils: flood),
        ],
      },
      Endorsement {
        id: 24,
        name: "Spoilage endorsement",
        deletes: [18],
        adds: [term(25, "Spoilage", :coverage(50_000), on: [stock], perils: [:outage])],
      },
    ],
  }
}

fn renewal() -> Policy {
  Policy {
    insurer: "Keystone Casualty",
    premium: 26_900,
    terms: [
      term(30, "Blanket property", :coverage(3_300_000), on: property),
      term(31, "Time element", :coverage(1_400_000), on: [income]),
      term(32, "Data restoration", :coverage(25_000), on: [records]),
      term(33, "Standard deductible", :deductible(:flat(2500))),
      term(34, "Sewer backup exclusion", :exclusion, perils: [:sewer]),
      term(35, "Flood exclusion", :exclusion, perils: flood),
      term(36, "Earthquake exclusion", :exclusion, perils: [:earthquake]),
      term(37, "Power failure exclusion", :exclusion, perils: [:outage]),
    ],
    endorsements: [
      Endorsement {
        id: 40,
        name: "Flood endorsement",
        deletes: [35],
        adds: [
          term(41, "Flood limit", :shared_limit(1_500_000), perils: flood),
          term(42, "Flood deductible", :deductible(:percent(300, 25_000)), perils: flood),
        ],
      },
    ],
  }
}

fn options() -> List<PricedOption> {
  [
    option(50, "Separate flood limit for income", 1900, 41, [
      term(51, "Flood property limit", :shared_limit(1_500_000), on: property, perils: flood),
      term(52, "Flood income limit", :shared_limit(500_000), on: [income], perils: flood),
    ]),
    option(53, "Blanket limit of $3,600,000", 420, 30, [
      term(54, "Blanket property", :coverage(3_600_000), on: property),
    ]),
    option(55, "Flat $25,000 flood deductible", 1450, 42, [
      term(56, "Flood deductible", :deductible(:flat(25_000)), perils: flood),
    ]),
    option(57, "Flat $75,000 flood deductible", 600, 42, [
      term(58, "Flood deductible", :deductible(:flat(75_000)), perils: flood),
    ]),
    option(59, "Sewer backup to $50,000", 380, 34, [
      term(60, "Sewer backup limit", :shared_limit(50_000), perils: [:sewer]),
    ]),
    option(61, "Spoilage to $50,000", 260, 37, [
      term(62, "Spoilage", :coverage(50_000), on: [stock], perils: [:outage]),
    ]),
  ]
}

fn option(id: Id, name: Str, price: Dollars, replaces: Id, adds: List<Term>) -> PricedOption {
  PricedOption { endorsement: Endorsement { id, name, deletes: [replaces], adds }, price }
}
