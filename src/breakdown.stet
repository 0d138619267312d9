// All the figures that are published. The table and the chart both take theirs from here. They're
// worked out by chosen_breakdown.stet, or with --own-groups by own_breakdown.stet.
import ./grouping { Group }
import ./naming { Title }
import ./points { Decimals }
import ./row { Row }

// `titles`, `colors` and the lists in each row, are in the order of `groups`.
pub data Breakdown {
  groups: List<Group>,
  titles: List<Title>,
  colors: List<Text>,
  rows: List<Row>,
  decimals: Decimals,
}

pub fn Breakdown.last_row(self) -> read Row { @rows[@rows.size - 1] }
