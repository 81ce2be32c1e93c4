// Devices that fall behind, stop reading or send bursts, and what that does to the others.
import tasks
import server/scenarios { wait, write_bytes }
import /test/support/calculator
import ./devices { Display, Pupil, send, with_server }

test "a device that falls behind gets one combined change, and delays nobody" with scenarios {
  with_server(() => {
    var ann = Pupil("ann"), slow = Pupil("slow")
    ann.send([calculator.add_point(0, 0), calculator.next()])
    for x in 1..=30 {
      ann.send([calculator.move(1, x, -5), calculator.next()])
      expect ann.device.pixel_of(1) == (x, 5)
    }

    slow.send([calculator.next()])
    expect slow.device.figures_received == 2
    expect slow.device.revision == 31 and slow.device.items == ann.device.items
  })
}

const largest = Display { width: 1024, height: 1024 }

// Returns a pupil that hasn't read revision 503. That's a figure of 200 KB, which is more than a
// connection holds, so the server is left waiting to write.
fn Pupil.flood_a_classmate(edit self, name: Str) -> Pupil {
  @send(List.filled(2, calculator.add_point(512, -512)))
  @send(List.filled(500, calculator.add_circle(1, 1, 2)))
  var classmate = Pupil(name, largest)
  classmate.send([calculator.next()])
  @send([calculator.move(2, 1012, -512)])
  classmate
}

test "a device that reads nothing for 595 seconds delays nobody, and catches up" with scenarios {
  with_server(() => {
    var ann = Pupil("ann"), deaf = ann.flood_a_classmate("deaf")
    for x in 1..=5 {
      wait(119s)
      ann.send([calculator.move(2, x, -5), calculator.next()])
      expect ann.device.pixel_of(2) == (x, 5)
    }

    // The figure that was on its way is still all from one revision.
    deaf.send([])
    expect deaf.device.revision == 503 and deaf.device.pixel_of(2) == (1012, 512)
    deaf.send([calculator.next()])
    expect deaf.device.figures_received == 3
    expect deaf.device.items == Pupil("newcomer", largest).device.items
  })
}

// The server learns of a device's reading in steps, which the listener says may be 360 KB. Between
// steps, a device that reads steadily looks like one that has stopped.
test "a device that reads at 9600 baud or more is never cut off" with scenarios {
  bytes_per_second = each(960, 1920, 5760)
  with_server(() => {
    var ann = Pupil("ann"), slow = ann.flood_a_classmate("slow")
    wait(Duration.from_seconds((360 << 10) / bytes_per_second))
    slow.send([calculator.add_point(0, 0)])
    expect slow.device.revision == 503 and slow.device.answers == [:done(504, 503)]
  })
}

test "a device that reads nothing is dropped after 10 minutes" with scenarios {
  with_server(() => {
    var ann = Pupil("ann"), deaf = ann.flood_a_classmate("deaf")
    wait(601s)
    rest = write_bytes("deaf", [], 1s)
    deaf.device.receive(rest.bytes())
    expect rest.is_closed() and deaf.device.figures_received == 1

    ann.send([calculator.move(2, 3, -4), calculator.next()])
    expect ann.device.pixel_of(2) == (3, 4)
  })
}

test "two devices' bursts take turns, and a watcher sees the figure meanwhile" with scenarios {
  with_server(() => {
    var watcher = Pupil("watcher")
    watcher.send([calculator.add_point(0, 0), calculator.next()])
    watcher.send([calculator.next()])

    var pupils: List<Pupil> = [Pupil("ann"), Pupil("bob")]
    burst = List.filled_by(2000, x => calculator.move(1, x, 0))
    tasks.each(edit pupils, (_, pupil) => pupil.send(burst))
    (anns, bobs) = (pupils[0].device.revisions_made(), pupils[1].device.revisions_made())
    expect anns.size == 2000 and bobs.size == 2000

    // One burst may arrive before the other, so only look at where they overlap.
    (start, end) = (max(anns[0], bobs[0]), min(anns[1999], bobs[1999]))
    expect end - start >= 2000
    for revisions in [anns, bobs] {
      shared_part = revisions.filter(revision => start <= revision <= end)
      for i in 1..shared_part.size { expect shared_part[i] - shared_part[i - 1] <= 20 }
    }

    watcher.send([])
    expect 1 < watcher.device.revision <= 20
  })
}
