// What the drafter says of how conditions are related.
import ./rule { Label }

pub type Form = implies | means_any | means_all | at_most_one | exactly_one

// One Given line. Its labels are in the order that they were written.
pub data Given { form: Form, labels: List<Label> } where labels.size >= 2

// The line without its "Given:". `label_names` has the name of each of the provision's labels.
pub fn Given.wording(self, label_names: [Text]) -> Text {
  names = @labels.map(label => label_names[label])
  match @form {
    :implies => names.join(" implies ")
    :means_any => "{names[0]} means {names[1..].join(" or ")}"
    :means_all => "{names[0]} means {names[1..].join(" and ")}"
    :at_most_one => "at most one of {names.join(", ")}"
    :exactly_one => "exactly one of {names.join(", ")}"
  }
}
