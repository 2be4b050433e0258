#!/usr/bin/env python3
# The proofs in src/privacy.stet list their exports by hand. This fails if one that takes a tour's
# id is missing there.
import pathlib
import re

source = pathlib.Path(__file__).resolve().parent.parent / "src"
exports = [
    f"{file.stem}.{name}"
    for file in sorted(source.glob("**/*.stet"))
    for name, head in re.findall(r"^export \w+ (\w+)\(([^{]*)\{", file.read_text(), re.MULTILINE)
    if "tour_id" in head
]
assert "shows.reserve" in exports, exports

cases = re.findall(r"^ +:.* =>\s+(?:_ = )?([\w.]+)\(", (source / "privacy.stet").read_text(), re.MULTILINE)
if missing := [export for export in exports if export not in cases]:
    raise SystemExit(f"Add a case to src/privacy.stet for {', '.join(missing)}.")
