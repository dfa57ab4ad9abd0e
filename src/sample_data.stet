// An imaginary group of libraries, for trying the desk out. sample.stet loads it.
import ../share/steps { Step }
import ../share/volumes { Volume }
import ./request { Remark }

pub table Member | title: Str                  | address: Str {
  alder          | "Alder College"             | "Periodicals Desk\n12 College Green\nAlderton"
  brookfield     | "Brookfield Public Library" | "Reference Room\n4 Market Square\nBrookfield"
  carrow         | "Carrow University"         | "Document Supply\nNorth Campus\nCarrow"
  dunmore        | "Dunmore Museum"            | "Research Library\nCastle Hill\nDunmore"
  estuary        | "Estuary Field Station"     | "The Old Boathouse\nSaltmarsh Lane\nEastwick"
  fenwick        | "Fenwick Seminary"          | "9 Abbey Close\nFenwick"
}

pub table Serial | title: Str              | issn: Str {
  antiquity      | "Antiquity"             | "0003-598X"
  auk            | "The Auk"               | "0004-8038"
  ecology        | "Journal of Ecology"    | "0022-0477"
  mind           | "Mind"                  | "0026-4423"
  music          | "Music & Letters"       | "0027-4224"
  nature         | "Nature"                | "0028-0836"
  quarterly      | "The Library Quarterly" | "0024-2519"
  speculum       | "Speculum"              | "0038-7134"
}

pub table note_for(serial: Serial, member: Member) -> Str {
  :antiquity | :alder      => "20-64"
  :antiquity | :brookfield => "volumes 1-12 and 15"
  :antiquity | :carrow     => "10-"
  :antiquity | :dunmore    => "1-80 except 14, 33-35"
  :auk       | :carrow     => "60-137"
  :auk       | :dunmore    => "1-45, 70-92"
  :auk       | :estuary    => "38-137 lacks 51"
  :ecology   | :alder      => "40-88"
  :ecology   | :brookfield => "55-62, 70"
  :ecology   | :carrow     => "1-"
  :ecology   | :dunmore    => "1-30, 48-60"
  :ecology   | :estuary    => "25- except 44, 71-73"
  :mind      | :alder      => "50-"
  :mind      | :carrow     => "30-120"
  :mind      | :fenwick    => "v.1 (1892)-v.99 (1990)"
  :music     | :alder      => "1-40, 52"
  :music     | :brookfield => "30-75"
  :nature    | :alder      => "300-450"
  :nature    | :carrow     => "150-"
  :nature    | :estuary    => "380-"
  :quarterly | :brookfield => "1-"
  :quarterly | :carrow     => "20-70"
  :speculum  | :alder      => "35-70"
  :speculum  | :carrow     => "1-85"
  :speculum  | :dunmore    => "40-55"
  :speculum  | :fenwick    => "1-"
  _          | _           => ""
}

// A request that was made `days_ago`, and the steps that have been taken on it since.
pub data Story {
  days_ago: Int,
  by: Member,
  serial: Serial,
  volume: Volume,
  steps: List<Step> = [],
  note: Remark = "",
}

const on_loan: List<Step> = [:accept, :receive]
const going_back: List<Step> = [:accept, :receive, :send_back]
const done: List<Step> = [:accept, :receive, :send_back, :check_in]

pub const stories: List<Story> = [
  Story { days_ago: 90, by: :alder, serial: :auk, volume: 100, steps: done },
  Story { days_ago: 82, by: :alder, serial: :nature, volume: 171, steps: done },
  Story { days_ago: 75, by: :brookfield, serial: :nature, volume: 227, steps: done },
  Story { days_ago: 70, by: :alder, serial: :speculum, volume: 12, steps: done },
  Story { days_ago: 61, by: :estuary, serial: :ecology, volume: 9, steps: done },
  Story { days_ago: 55, by: :alder, serial: :ecology, volume: 95, steps: done },
  Story { days_ago: 48, by: :dunmore, serial: :nature, volume: 200, steps: done },
  Story { days_ago: 36, by: :alder, serial: :mind, volume: 14, steps: on_loan },
  Story { days_ago: 20, by: :fenwick, serial: :music, volume: 22, steps: going_back },
  Story { days_ago: 12, by: :brookfield, serial: :mind, volume: 59, steps: on_loan },
  Story { days_ago: 9, by: :estuary, serial: :music, volume: 35, steps: [:decline, :skip] },
  Story { days_ago: 6, by: :fenwick, serial: :antiquity, volume: 11, steps: [:decline] },
  Story {
    days_ago: 4,
    by: :fenwick,
    serial: :ecology,
    volume: 57,
    note: "Our reader needs the fold-out maps.",
  },
  Story { days_ago: 3, by: :alder, serial: :auk, volume: 75, steps: [:decline, :accept] },
  Story { days_ago: 2, by: :alder, serial: :quarterly, volume: 31 },
  Story {
    days_ago: 1,
    by: :brookfield,
    serial: :speculum,
    volume: 48,
    note: "For use in our reading room only.",
  },
]
