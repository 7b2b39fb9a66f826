#!/bin/sh
# Adds the package to a new program that may neither panic nor hang, and proves that program. An
# importer searches for the package's proofs again, so this can fail where `stet prove` passes.
set -eu
package=$(cd "$(dirname "$0")/.." && pwd)
work=$(mktemp -d)
trap 'rm -rf "$work"' EXIT
cd "$work"

stet new . tool empty > /dev/null
rm -f src/main.tests
stet add "$package" desk/forgetflash > added.txt 2>&1 || { cat added.txt; exit 1; }
if grep -E 'panic|may not terminate' added.txt; then exit 1; fi

cat > src/main.stet <<'PROGRAM'
must not panic
must terminate

import desk/forgetflash { Drive, Geometry }

fn main() -> u8 {
  var drive = Drive(Geometry { blocks: 64, pages_per_block: 16, page_size: 8 }, sector_count: 800)
  drive.write(7, "draft #1", :sensitive)
  drive.delete(7)
  drive.set_sector_count(8)
  drive = Drive.open(drive.save())
  is_clean = drive.purge_history([7]).is_success() and drive.purge([7]).is_success()
  if is_clean and drive.read(7) is none { 0 } else { 1 }
}
PROGRAM
stet prove
