// What people do that others are told about.

pub type ActivityId = Text where not it.is_blank(), "can't be blank"
pub type PersonId = Text where not it.is_blank(), "can't be blank"
pub type PostId = Text where not it.is_blank(), "can't be blank"

// What a digest calls a person or a post. Unlike an id, it needn't be unique.
pub type Label = Text where not it.is_blank(), "can't be blank"

// A digest lists the kinds in this order.
pub table Kind | verb: Str {
  mention      | "mentioned you in"
  comment      | "commented on"
  reaction     | "reacted to"
}

pub data Activity {
  id: ActivityId,
  kind: Kind,
  to: PersonId,
  actor: PersonId,
  post: PostId,
  name: Label? = none,   // The actor's name.
  title: Label? = none,  // The post's title.
}
