// The sections that a job's breaks divide the road into. A job with no breaks has just one.
import ./advice { Strip }
import ./history { LayerId }
import ./job { patch_length }
import ./layer { Layer }
import ./rating { Totals, condition_of }
import ./span { Span }

pub data Section { rows: Span, totals: Totals, next_strip: Strip? }

pub fn Section.new(layer: Layer, rows: Span) -> Section {
  claim result.rows == rows
  claim result.totals == Totals.new(layer, rows)
    and result.next_strip == advice.next_strip(layer, rows)

  // No drying patch goes unnoticed.
  claim every index, patches in layer.rows[rows.from..rows.to] {
    every patch in patches {
      if condition_of(patch, layer.job, layer.now) is :drying {
        result.totals.worst_by_row[index] is :drying and result.dries_at() is not none
      }
    }
  }

  Section { rows, totals: Totals.new(layer, rows), next_strip: advice.next_strip(layer, rows) }
}

// Returns when its first patch dries out, if any patch is drying.
pub fn Section.dries_at(self) -> Moment? {
  if @totals.worst_by_row.has(:drying) { @next_strip?.dries_at } else { none }
}

// Returns the index of the section to warn about, of those that aren't selected.
pub fn drying_elsewhere(sections: [Section], selected: Size) -> Size? {
  claim if result is some(found) {
    found != selected and found < sections.size and sections[found].dries_at() is not none
  }

  // If any is drying then one is named: the first to dry, or on a tie the lowest.
  claim every index, section in sections {
    if index != selected and section.dries_at() is some(time) {
      result is some(found)
        and sections[found].dries_at() is some(first)
        and (first < time or (first == time and found <= index))
    }
  }

  var urgent: (Size, Moment)? = none
  for index, section in sections {
    invariant if urgent is some((found, first)) {
      found < index and found != selected and sections[found].dries_at() == first
    }

    time = section.dries_at() else continue
    if index == selected or (urgent is some((_, first)) and first <= time) { continue }
    urgent = (index, time)
  }

  urgent?.0
}

pub type BadBreaks = misplaced(row_count: Size) | missing(meter: Size)

pub BadBreaks is Shown {
  fn text(self) -> LogLine {
    match self {
      :misplaced(row_count) =>
        "\"section_breaks_m\": must be strictly rising, over 0 and under {row_count}"
      :missing(meter) =>
        "\"section_breaks_m\": needs a break at {meter} m, where the current layer changes"
    }
  }
}

// `ids` has each row's layer.
pub fn divide(breaks: [Int], ids: [LayerId]) -> List<Span> {
  require ids.size > 0

  // The sections run from break to break, and from one end of the road to the other.
  claim if succeeds {
    result.size == breaks.size + 1 and every index, rows in result {
      rows.from == (breaks.get(index - 1) else 0) and rows.to == (breaks.get(index) else ids.size)
    }
  }

  // No section holds two layers.
  claim if succeeds {
    every rows in result {
      rows.to <= ids.size and every row in rows.from + 1..rows.to { ids[row] == ids[row - 1] }
    }
  }

  // Breaks that rise along the road are only refused if the layer changes somewhere else.
  claim succeeds
    == (rise_within(breaks, ids.size)
      and every row in 1..ids.size { ids[row] == ids[row - 1] or breaks.has(row) })

  var sections = List<Span>(), from: Size = 0
  for done, to in breaks {
    invariant every rows in sections {
      rows.to <= from and breaks[..done].all(meter => meter <= rows.from or rows.to <= meter)
    }

    if not from < to < ids.size { fail BadBreaks.misplaced(ids.size) }
    sections.push(Span { from, to })
    from = to
  }

  sections.push(Span { from, to: ids.size })
  for row in 1..ids.size {
    if ids[row] != ids[row - 1] and not breaks.has(row) { fail BadBreaks.missing(row) }
  }

  sections
}

spec fn rise_within(breaks: [Int], row_count: Int) -> Bool {
  every later, meter in breaks {
    0 < meter < row_count and every earlier in 0..later { breaks[earlier] < meter }
  }
}

// Returns the index of the section that's nearest to a station, or of the later one on a break.
pub fn nearest(sections: [Span], station: Int) -> Size {
  sections[1..].count(rows => rows.from * patch_length <= station)
}
