// A starless `struct list_head link` is drawn as its record's own next and prev. So a path is read
// without it: `&p->link` is p, and `p->link.next` is `p->next`.
import ./syntax { Path, Struct, link_fields }

// One name in a path, as it's written.
pub data Selector { name: Text, follows_dot: Bool }

// What it takes to tell a member from a pointer. `records` has each declared record's struct.
pub data Members { structs: List<Struct> = [], records: Map<Text, Text> = Map() }

pub fn Members.path(self, name: Str, selectors: [Selector], has_ampersand: Bool = false) -> Path {
  var path = Path { name, has_ampersand }
  var is_inside_member = false
  for index, selector in selectors {
    is_member =
      not is_inside_member and @may_lead_to(path, struct => struct.member == selector.name)
    next = selectors.get(index + 1)
    if is_member and has_ampersand and next is none { return Path { name, fields: path.fields } }

    // Where a pointer has the member's name, a dot tells them apart, as it does in C.
    is_inside_member = is_member
      and next is some(inner)
      and link_fields.has(inner.name)
      and (inner.follows_dot or not @may_lead_to(path, struct => struct.fields.has(selector.name)))
    if not is_inside_member { path.fields.push(selector.name) }
  }

  path
}

// Pointers have no type, so anything but a record's own name may lead to any struct.
fn Members.may_lead_to(self, path: Path, fits: fn(Struct) -> Bool) -> Bool {
  known = if path.fields.is_empty() { @records.get(path.name) } else { none }
  @structs.any(struct => (known is none or known == struct.name) and fits(struct))
}
