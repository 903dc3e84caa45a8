// What the server saves, and the rules that every change has to follow.
import server/members
import server/saved_state
import server/store
import ./records { Lesson, Name, Post, Unit, UserName }

// The rank of a safety officer's account. Everyone else's is 0.
pub const officer_rank = 5

pub data PostIndexes { unit: store.Index<Text> }

pub PostIndexes is store.Indexes<Text, Post> {
  fn add_keys(edit self, _user_id: Text, post: Post) { @unit.add(post.unit_id) }
}

pub type State {
  // By user id. Others are shown these, and not email addresses.
  pub names: store.Table<Text, UserName> = store.Table(),
  pub equipment: store.Table<Text, Name> = store.Table(),  // the kinds of equipment, by id
  pub units: store.Table<Text, Unit> = store.Table(),  // by id
  pub posts: store.Table<Text, Post, store.InMemory, PostIndexes> = store.Table(),  // by user id
  pub lessons: store.Table<Int, Lesson> = store.Table(),  // by number
}

pub State is store.Tables

// A post in a retired unit gives its holder nothing.
pub fn State.active_post(self, user_id: Str) -> Post? {
  post = try @posts.get(user_id)
  if (try @units.get(post.unit_id)).is_retired { none } else { post }
}

pub const database = saved_state.Database<State>.new()

// Users sign in with an email address that they've shown is theirs. Their session is in a cookie.
pub const store_options: saved_state.Options = saved_state.Options {
  members: members.Options {
    token_transport: :cookie,
    names: :confirmed_emails,
    top_role: officer_rank,  // This lets one officer remove another who has left.
  },
}

pub State is saved_state.Stored {
  keeps_members = true
  keeps_jobs = true
  staff_role = officer_rank  // An export that takes `Staff` is only for safety officers.

  // This runs after every change, and a change that breaks a rule saves nothing. `stet prove` also
  // shows that no mutation can break one.
  fn rules(before: State, after: State, edit tx: saved_state.Tx) {
    State { names, equipment, units, posts, lessons } = after
    is_officer = tx.role >= officer_rank

    only_own_name = names.all_changes(before.names, (user_id, _, _) => user_id == tx.user_id)
    kept_names =
      tx.keeps_rule("only an officer sets someone else's name", is_officer or only_own_name)
    proved require kept_names

    is_plant_unchanged = equipment.all_changes(before.equipment, (_, _, _) => false)
      and units.all_changes(before.units, (_, _, _) => false)
      and posts.all_changes(before.posts, (_, _, _) => false)
    kept_plant =
      tx.keeps_rule("only an officer changes the plant", is_officer or is_plant_unchanged)
    proved require kept_plant

    only_officers_post = is_officer or lessons.all_changes(before.lessons, (_, _, _) => false)
    kept_posting = tx.keeps_rule("only an officer posts or edits a lesson", only_officers_post)
    proved require kept_posting

    lessons_stay = lessons.all_changes(before.lessons, (_, _, lesson) => lesson is not none)
    kept_lessons = tx.keeps_rule("no lesson is erased", lessons_stay)
    proved require kept_lessons

    in_own_name = lessons.all_new_values(before.lessons, it => it.author_id, id => id == tx.user_id)
    kept_authors = tx.keeps_rule("nobody writes in someone else's name", in_own_name)
    proved require kept_authors
  }
}
