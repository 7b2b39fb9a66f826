// Gives two drives the same drawn calls, on chips of many shapes, until some are worn out.

import random

import forgetflash { Drive }

import ./drawing { Call, draw_calls, draw_drive }
import ./helpers { reopen }

// Returns two drives of one shape.
fn draw_twins(edit rng: random.Rng) -> (Drive, Drive) {
  drive = draw_drive(edit rng, most_usable_blocks: 10, full_rate: 0.7, page_size: 4)
  twin = Drive(drive.chip.geometry, drive.sector_count, drive.spare_blocks)
  (drive, twin)
}

// Returns the call's answer.
fn perform(edit drive: Drive, call: Call, contents: u32) -> Text {
  match call {
    :write(sector, kind) => drive.write(sector, contents.be_bytes(), kind) catch e { return "{e}" }
    :delete(sector) => drive.delete(sector)
    :purge(sectors) => return "{drive.purge(sectors)}"
    :purge_history(sectors) => return "{drive.purge_history(sectors)}"
    :set_fault(block, refuses) => drive.set_erase_fault(block, refuses)
    :reopen => reopen(edit drive)
  }

  "done"
}

fn expect_alike(drive: Drive, twin: Drive) {
  expect drive.chip.geometry == twin.chip.geometry and drive.chip.bytes == twin.chip.bytes
  expect drive.sector_count == twin.sector_count and drive.spare_blocks == twin.spare_blocks
  expect drive.pages_moved == twin.pages_moved and drive.stuck_blocks() == twin.stuck_blocks()
  expect drive.tracking_bytes() == twin.tracking_bytes()
  for sector in 0..drive.sector_count {
    expect drive.read(sector) == twin.read(sector)
    expect drive.stale_pages(sector) == twin.stale_pages(sector)
  }
}

test "a drive that's reopened after any call does just what one that never was does" (seed: u32) {
  set_time_limit(120s)
  var rng = random.new(seed)
  var (drive, twin) = draw_twins(edit rng)
  reopen_rate = [0.05, 1.0][rng.below(2)]
  for serial, call in draw_calls(edit rng, drive) {
    if rng.chance(reopen_rate) { reopen(edit twin) }
    expect perform(edit drive, call, u32(serial)) == perform(edit twin, call, u32(serial))
    expect_alike(drive, twin)
  }

  expect drive.save() == twin.save()
}

test "images only differ while a version that differed hasn't been purged" (seed: u32) {
  set_time_limit(120s)
  var rng = random.new(seed)
  var (drive, twin) = draw_twins(edit rng)

  // The twin is given other contents for some writes to sector 0, including all ones.
  var has_secret = false, is_secret_current = false
  for serial, call in draw_calls(edit rng, drive) {
    is_secret = call is :write(0, _) and rng.chance(0.5)
    contents = if is_secret { u32.max_value() - u32(rng.below(2)) } else { u32(serial) }
    answer = perform(edit drive, call, u32(serial))
    expect perform(edit twin, call, contents) == answer

    match call {
      :write(0, _) if answer == "done" => is_secret_current = is_secret
      :delete(0) => is_secret_current = false
      :purge(sectors) if sectors.has(0) => is_secret_current = false
      else => {}
    }

    was_purged = call is :purge(sectors) | :purge_history(sectors)
      and sectors.has(0)
      and answer.starts_with("purged")
    has_secret = is_secret_current or (has_secret and not was_purged)
    if not has_secret { expect drive.save() == twin.save() }
  }
}
