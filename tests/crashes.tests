// Saves to files, as README.md does, on a simulated disk that fails and a controller that crashes.

import io
import sim
import system { FakeDisk }
import tasks
import tiesheet { Held, NotSaved, Stack }
import ./helpers/products { slab, tile }
import ./helpers/robot { FakeRobot, Robot, has_sheet, robot_actions }

with Robot = FakeRobot {}, Fs, Disk, FileInfo, FileControl = FakeDisk.new()

fn save(id: Str, record: Str) {
  io.save("./{id}.stack", record) catch e { fail NotSaved { reason: "{e}" } }
}

fn open(id: Str) -> Stack {
  record = io.read("./{id}.stack") catch io.Error { reason: :missing, .. } {
    return Stack.new(id, tile(1), robot_actions(), save)
  }

  Stack.restore(id, record, robot_actions(), save)
}

// Tries for two layers, and returns whether it got there. An operator answers any doubt.
fn build(id: Str) -> Bool {
  tiesheet.watch(() => {
    var stack = open(id)
    for _ in 0..4 {
      if stack.layers == 2 { break }
      _ = stack.report_layer(stack.layers + 1, "slab", slab) catch Held(held) {
        doubt = held.cause.doubt else continue

        // A command that's still on its way would make "no effect" untrue.
        _ = tasks.sleep(1h)
        stack.resolve(doubt, took_effect: has_sheet(id, held.layer))
        continue
      }
    }

    stack.layers == 2
  }) catch e {
    expect e is io.Error(_) | NotSaved(_)
    false
  }
}

test "cells that save at the same time lay each sheet once, wherever they crash" {
  simulate(() => sim.with_crashes(() => { _ = tasks.map_index(2, cell => build("cell {cell}")) }))
  Disk.restart(Sim.below(9))
  expect build("cell 0") and build("cell 1")
  expect Robot.sheets.sorted() == [("cell 0", 2), ("cell 1", 2)]
}

// Starts the controller, and returns whether it's given this layer's clearance.
fn is_cleared(layer: Int) -> Bool {
  tiesheet.watch(() => {
    var stack = open("r1")
    _ = stack.report_layer(layer, "slab", slab) catch NotSaved(_) { return false }
    true
  })
}

test "a clearance from a record whose last sync failed outlasts a power cut" {
  Disk.syncs_before_failure = 1
  expect not is_cleared(1) and Fs.files.has("r1.stack")
  Disk.syncs_before_failure = none
  expect is_cleared(1)
  Disk.restart(0)
  expect tiesheet.watch(() => open("r1").layers) == 1
}

test "a clearance from a record whose save was killed at any point outlasts a power cut" {
  Disk.snapshot_at = each(0..8)
  expect is_cleared(1)
  with Fs, Disk, FileInfo, FileControl = Disk.at_snapshot() {
    expect is_cleared(1)
    Disk.restart(0)
    expect tiesheet.watch(() => open("r1").layers) == 1
  }
}

test "a record that's been renamed isn't taken for the pallet that it's named after" {
  expect build("r1")
  io.rename("./r1.stack", "./r2.stack")
  expect tiesheet.watch(() => open("r2").id) fails tiesheet.BadRecord.other_pallet("r1")
}

test "a canceled task's save to a file has failed, even if the saver hides that" {
  tiesheet.watch(() => {
    var stack =
      Stack.new("cell 0", tile(1), robot_actions(), (id, record) => save(id, record) catch _ {})
    expect tasks.limit_waits(0s, () => stack.report_sheet(1)) fails NotSaved { .. }
    expect not stack.has_sheet_on_top and Fs.files.is_empty()
  })
}
