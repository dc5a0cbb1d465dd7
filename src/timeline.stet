// Finds the meetings that overlap one, among those that have been added so far.
import ./roombook { Meeting }

pub data Span { start: Int, end: Int }  // in minutes

// The meetings are the leaves of a binary tree, in which node n has the children 2n and 2n + 1.
pub type Timeline {
  pub readonly spans: List<Span>,  // for each meeting, in order of start
  latest_ends: List<Int>,          // for each node, of the meetings below it that have been added
}

pub fn Timeline.new(meetings: [Meeting]) -> Timeline {
  var leaves = 1
  while leaves < meetings.size { leaves *= 2 }

  Timeline {
    spans: meetings.map(meeting => Span { start: meeting.start.minutes, end: meeting.end.minutes }),
    latest_ends: List.filled(2 * leaves, Int.min_value()),
  }
}

fn Timeline.leaves(self) -> Size { @latest_ends.size / 2 }

pub fn Timeline.add(edit self, meeting: Size) {
  var node = @leaves() + meeting
  while node > 0 and @latest_ends[node] < @spans[meeting].end {
    @latest_ends[node] = @spans[meeting].end
    node /= 2
  }
}

// Lists them in order of start, and includes the meeting itself if it has been added.
pub fn Timeline.during(self, meeting: Size) -> List<Size> {
  var found = List<Size>()
  @collect(@spans[meeting], 1, 0, @leaves(), edit found)
  found
}

// The node has `count` leaves below it, from the meeting `first` on.
fn Timeline.collect(
  self,
  span: Span,
  node: Size,
  first: Size,
  count: Size,
  edit found: List<Size>,
) {
  if @latest_ends[node] <= span.start or @spans[first].start >= span.end { return }
  if count == 1 {
    found.push(first)
  } else {
    @collect(span, 2 * node, first, count / 2, edit found)
    @collect(span, 2 * node + 1, first + count / 2, count / 2, edit found)
  }
}
