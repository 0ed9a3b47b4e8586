import ./samples { positions }
import ./venues { Offset, Patches }

test "among zones, it finds the nearest end that the beam can reach" (
  spots: List<(Offset, Offset)>,
  patches: Patches,
) {
  venue = patches.filter_map(patch => patch.zone("zone"))
  places = positions(spots.map(((x, y)) => (Int(x), Int(y))))
  var ends = Ends.of(places.map(at => (at, at))), unused = copy places
  for line, here in places {
    ends.remove(line)
    unused.remove(0)
    reached = unused.filter(at => zones.allow(venue, here, at))
    expect ends.nearest(here, venue: venue).map(end => here.distance_squared(places[end.line]))
      == reached.map(at => here.distance_squared(at)).min()
  }
}
