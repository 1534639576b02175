// Reads and sets properties in one node's text, and leaves its other lines as they are.
import ./outline
import ./values

// The line has its indentation, its comment and its ending.
pub data Property { name: Str, line: Str }

pub fn of_node(node_text: Str) -> List<Property> {
  var found = List<Property>()
  for line in outline.lines(node_text) {
    if outline.classify(line) is :property(name) { found.push(Property { name, line }) }
  }

  found
}

// Takes the properties in order. Each replaces the first line of its name, and any others of that
// name go. A new one goes just after the last property, or after the path if there's none.
pub fn set_all(node_text: Str, properties: [Property]) -> Text {
  // A line that goes is emptied, so that the others keep their places.
  var lines = outline.lines(node_text)
  var places = Map.of(properties, property => (property.name, List<Size>()))
  for at, line in lines {
    if outline.classify(line) is :property(name) and edit places.get(name) is some(found) {
      found.push(at)
    }
  }

  var trailing = List<Str>()  // what follows the last property, in reverse
  for property in properties {
    edit found = places[property.name]
    if found.first() is some(first) {
      lines[first] = property.line
      for at in found[1..] { lines[at] = "" }
      found.truncate(1)
    } else {
      while outline.classify(lines[lines.size - 1]) is :other {
        trailing.push(lines.remove(lines.size - 1))
      }

      found.push(lines.size)
      lines.push(property.line)
    }
  }

  trailing.reverse()
  lines.join("") + trailing.join("")
}

// Whether the whole value of the node's last `status` is the string "disabled".
pub fn is_disabled(node_text: Str) -> Bool {
  var end = node_text.size
  while end > 0 {
    start = outline.start_of_last_line(node_text[..end])
    line = node_text[start..end]
    if outline.classify(line) is :property("status") { return says_disabled(line) }
    end = start
  }

  false
}

fn says_disabled(status_line: Str) -> Bool {
  var found = values.written(status_line)
  found.next() == `"disabled"` and found.next() is none
}
