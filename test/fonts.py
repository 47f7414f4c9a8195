# Puts a description together from its tables, and takes one apart. `tables` has the lines of each
# table's fields under its name, with the root first.


def describe(tables):
    return "\n".join(line for name, fields in tables.items() for line in [f"table {name}", *fields])


def tables_of(font):
    """The font can't have comments, blank lines or indents."""
    tables = {}
    for line in font.splitlines():
        if line.startswith("table "):
            fields = tables[line.removeprefix("table ")] = []
        else:
            fields.append(line)
    return tables
