// Shares out a row's spare frontage among its lots, so that no scrap is left at the end.
part of slicing

// Widens lots over the small gaps that follow them.
fn Row.close_gaps(self, edit spans: List<Span>) {
  for i in 0..spans.size {
    wider = Span { ..spans[i], to: spans.get(i + 1)?.from else @end }
    is_small = wider.to - spans[i].to <= @usual_width(wider.kind) + @corner_width()
    if wider != spans[i] and is_small and @fits(wider) { spans[i] = wider }
  }
}

// Has each lot with width to spare share it with the lots that lead up to it.
fn Row.spread(self, edit spans: List<Span>) {
  var first = 0
  for last in 0..spans.size {
    span = spans[last]
    if last > 0 and spans[last - 1].to != span.from { first = last }
    usual = @usual_width(span.kind)
    is_final = spans.get(last + 1)?.from != span.to
    if last == first or (not is_final and span.to - span.from < usual + usual / 4) { continue }

    spare = @latest_start(span) - span.from
    if is_final or spare >= usual / 8 {
      @share_out(edit spans[first..last + 1], spare)
      first = last + 1
    }
  }
}

// Moves the lines between these lots along, so that each gets an equal part of the last one's spare
// width. If that would spoil a lot, as by moving it onto a strip, only those after it take part.
fn Row.share_out(self, edit spans: [Span], spare: Int) {
  var first = 0
  while first < spans.size - 1 {
    count = spans.size - first
    moved = List.filled_by(count, i => {
      Span { kind, from, to } = spans[first + i]
      Span {
        kind,
        from: from + spare * i / count,
        to: if i + 1 == count { to } else { to + spare * (i + 1) / count },
      }
    })

    if moved.find_where(span => not @fits(span)) is some(spoiled) {
      first += spoiled + 1
    } else {
      for i, span in moved { spans[first + i] = span }
      return
    }
  }
}
