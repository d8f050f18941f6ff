#!/usr/bin/env python3
"""Checks that each media query is one of the layouts in site/layouts.css, and says which."""
import pathlib
import re
import sys

site = pathlib.Path("site")
layouts = dict(re.findall(r"^([a-z -]+): (\(.*)$", (site / "layouts.css").read_text(), re.M))
unused, faults = set(layouts), []
for sheet in [*site.glob("*.css"), *site.glob("src/**/*.css")]:
    for name, query in re.findall(r"(?:/\* ([a-z -]+): [^*]*\*/\s*)?@media (.*?) \{", sheet.read_text()):
        if layouts.get(name) == query:
            unused.discard(name)
        elif query != "(prefers-reduced-motion: reduce)":
            faults.append(f"{sheet}: @media {query} needs a comment that names a layout with that query")

faults += [f"no sheet uses the layout {name}" for name in sorted(unused)]
sys.exit("\n".join(faults) or None)
