// What an overlay has to hold to stand for an agenda. src/projection.stet makes its claims in these
// terms.

part of bookahead

// From `since` on, the overlay will show what the first `count` bookings add up to.
spec fn Agenda.is_overlay_of(
  self,
  overlay: Overlay<Field, Value, Kind>,
  count: Int,
  since: Moment,
) -> Bool {
  0 <= count <= @bookings.size
    and overlay.record.keys() == @initial.keys()
    and (every field: Field {
      every time: Moment {
        if time >= since {
          identical(
            overlay.outlook(field, time),
            layered(@initial, @bookings[..count], field, time),
          )
        }
      }
    })
    and every field: Field {
      every value: Value {
        every time: Moment {
          if time >= since {
            identical(
              stacked(value, overlay.tops_of(field), time),
              topped(value, @bookings[..count], field, time),
            )
          }
        }
      }
    }
}

// The record is that of the first `count` bookings at this time.
spec fn Agenda.shows(self, record: Map<Field, Value>, count: Int, time: Moment) -> Bool {
  0 <= count <= @bookings.size and record.keys() == @initial.keys() and every field: Field {
    identical(record.get(field), worked_out(@initial, @bookings[..count], field, time))
  }
}
