// What a unit's people say about its reply.
import calls { Seen }
import server/backend { Tx, User }
import server/private_rows { Private }
import ./access { Viewer }
import ./account
import ./lessons
import ./records { Comment, Remark }
import ./state { State }
import ./texts { check_filled_in }

pub data ShownComment { key id: Text, position: Int, author: Text, text: Text, written_at: Moment }

fn shown(db: State, id: Str, comment: Comment) -> ShownComment {
  Comment { position, author_id, text, written_at } = comment
  ShownComment { id, position, author: account.name_of(db, author_id), text, written_at }
}

// Returns the comments on a unit's reply that the viewer may read, oldest first.
pub fn thread(db: State, viewer: Viewer, number: Int, unit_id: Text) -> List<ShownComment> {
  db.comments.all()
    .under((number, unit_id))
    .to_list()
    .filter_map(((key, stored)) => { shown(db, key.2, try access.read_comment(viewer, stored)) })
}

// `seen` is the position of the wording that they were reading. If it was replaced before their
// page heard, the comment is still saved, and is shown as being about an earlier wording.
export mutation add(
  user: User,
  edit db: State,
  edit tx: Tx,
  number: Int,
  unit_id: Text,
  seen: Seen<Size>,
  text: Remark,
) {
  if not access.viewer(db, user).may_hear_crew(unit_id) {
    fail calls.forbidden("You can only comment on your own unit's reply.")
  }

  _ = lessons.find_active(db, number)
  position = seen.value
  if db.responses_to(number).wordings.get(position)?.unit_id != unit_id {
    fail calls.not_found("That unit has no such reply to comment on.")
  }

  check_filled_in(text, "text")
  comment = Comment { position, author_id: tx.user_id, text, written_at: tx.now }
  db.comments.insert((number, unit_id, tx.new_id()), Private(unit_id, comment))
}

pub data LatestComment { number: Int, unit_name: Text, comment: ShownComment }

const most_recent = 4

// Returns the newest comments that the viewer may read, on any lesson. Without this, nobody would
// notice one on a lesson that's already complete.
export query latest(user: User, db: State) -> List<LatestComment> {
  claim if succeeds { access.belongs(db, user) }

  viewer = access.viewer(db, user)
  var found = List<LatestComment>()
  for row in db.comments.all_by(it => it.id).reversed() {
    if found.size == most_recent { break }
    comment = access.read_comment(viewer, row.value()) else continue
    (number, unit_id, id) = row.key()
    unit = db.units.get(unit_id) else panic("no unit is ever removed")
    found.push(LatestComment { number, unit_name: unit.name, comment: shown(db, id, comment) })
  }

  found
}
