// The types of text that people type into a claim. None of it may be blank. For a new field:
// - If its type is only ever read from a request, use `NewName` or `NewRemark`.
// - If its type is also read from the database, as `Record` and `Shop` are, use `Name` or `Remark`.
//   Older builds let invisible text in, and their claims have to open, so these types can't refuse
//   it. The handlers of those two call `check_no_blanks`, which finds a new field by itself.
//
// Neither way can replace the other without changing a reply. A type refuses its field in its turn,
// as a body is read, and `check_no_blanks` only runs once the whole body has passed. The trim has
// to stay as well, since text that's all spaces is refused in other words than invisible text.
import error
import json { Json }
import unicode

pub type Name = Text
  where 1 <= it.char_count() <= 100 and not unicode.trim(it).is_empty(),
    "must have 1 to 100 characters, and not be blank"

pub type Remark = Text
  where 1 <= it.char_count() <= 1000 and not unicode.trim(it).is_empty(),
    "must have 1 to 1000 characters, and not be blank"

pub type NewName = Name where not is_blank(it), "can't be blank"
pub type NewRemark = Remark where not is_blank(it), "can't be blank"

fn is_unseen(c: Char) -> Bool {
  c.is_space() or unicode.category(c) is :control or unicode.is_default_ignorable(c)
}

// A few format characters can be seen, such as the Arabic number sign, so they aren't blank. But
// labels have always been matched without them, and saved identities depend on that.
pub fn is_left_out_of_labels(c: Char) -> Bool { is_unseen(c) or unicode.category(c) is :format }

fn is_blank(text: Str) -> Bool { text.chars.all(is_unseen) }

// Refuses a request's body if any text in it is blank. Going by its JSON reaches every field, and
// gives each the path that the caller knows it by, such as `lines[1].item`.
pub fn check_no_blanks<T: Json>(body: T) {
  check_node(json.parse(json.encode(body)).root()) catch e {
    fail e.copy_path_to(error.bad_request("can't be blank"))
  }
}

// allow(may-not-terminate): each call goes a level further into the JSON of one of our own types.
fn check_node(node: json.Node) {
  match node.value() {
    :text(text) => if is_blank(text) { fail node.error("can't be blank") }
    :list(items) => for item in items { check_node(item) }
    :object(members) => for member in members { check_node(member.value) }
    :missing | :null | :bool(_) | :number(_) | :raw => {}
  }
}
