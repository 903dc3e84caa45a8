// What the server saves, and the rules that every change has to follow.
import server/members
import server/private_rows { Private }
import server/saved_state
import server/store
import ./records { Comment, Lesson, Name, Post, Signature, Unit, UnitEdit, UserName }
import ./responses { Responses }
import ./rules

// The rank of a safety officer's account. Everyone else's is 0.
pub const officer_rank = 5

pub data PostIndexes { unit: store.Index<Text> }

pub PostIndexes is store.Indexes<Text, Post> {
  fn add_keys(edit self, _user_id: Text, post: Post) { @unit.add(post.unit_id) }
}

pub type CommentKey = (Int, Text, Text)  // the lesson, the unit, and the comment's own id
pub data CommentIndexes { id: store.Index<Text> }

// Ids sort by age, so this finds the newest comments.
pub CommentIndexes is store.Indexes<CommentKey, Private<Comment>> {
  fn add_keys(edit self, key: CommentKey, _comment: Private<Comment>) { @id.add(key.2) }
}

pub type State {
  // By user id. Others are shown these, and not email addresses.
  pub names: store.Table<Text, UserName> = store.Table(),
  pub equipment: store.Table<Text, Name> = store.Table(),  // the kinds of equipment, by id
  pub units: store.Table<Text, Unit> = store.Table(),  // by id
  pub posts: store.Table<Text, Post, store.InMemory, PostIndexes> = store.Table(),  // by user id
  pub lessons: store.Table<Int, Lesson> = store.Table(),  // by number
  pub responses: store.Table<Int, Responses> = store.Table(),  // by lesson, once it has a reply
  pub comments: store.Table<CommentKey, Private<Comment>, store.InMemory, CommentIndexes> =
    store.Table(),

  // The position of the wording that someone last marked as read, by lesson and user id.
  pub readings: store.Table<(Int, Text), Size> = store.Table(),

  // By lesson and unit id, oldest first. These aren't in `responses`, where one edit of a unit
  // would save every lesson's whole record again.
  pub unit_edits: store.Table<(Int, Text), List<UnitEdit>> = store.Table(),
}

pub State is store.Tables

// A post in a retired unit gives its holder nothing.
pub fn State.active_post(self, user_id: Str) -> Post? {
  // The rules and the mutations both rest on these four, so only their claims would notice a
  // mistake in them.
  claim result == if @is_at_work(user_id) { @posts.row(user_id) } else { none }

  post = try @posts.get(user_id)
  if (try @units.get(post.unit_id)).is_retired { none } else { post }
}

pub fn State.supervised_unit(self, user_id: Str) -> Text? {
  claim every unit_id: Text { (result == unit_id) == @supervises(user_id, unit_id) }

  post = try @active_post(user_id)
  if post.is_supervisor { post.unit_id } else { none }
}

pub fn State.responses_to(self, number: Int) -> Responses {
  claim result == (@responses.row(number) else Responses {})

  @responses.get(number) else Responses {}
}

pub fn State.edits_of(self, number: Int, unit_id: Text) -> List<UnitEdit> {
  claim result == (@unit_edits.row((number, unit_id)) else [])

  @unit_edits.get((number, unit_id)) else []
}

// ## What claims say about who works where
// These read the rows themselves, and share no helper with the code.

pub spec fn State.is_in_service(self, unit_id: Str) -> Bool {
  @units.row(unit_id) is some(unit) and not unit.is_retired
}

pub spec fn State.is_at_work(self, user_id: Str) -> Bool {
  @posts.row(user_id) is some(post) and @is_in_service(post.unit_id)
}

pub spec fn State.works_in(self, user_id: Str, unit_id: Str) -> Bool {
  @posts.row(user_id)?.unit_id == unit_id and @is_in_service(unit_id)
}

pub spec fn State.supervises(self, user_id: Str, unit_id: Str) -> Bool {
  @works_in(user_id, unit_id) and @posts.row(user_id)?.is_supervisor == true
}

// ## Saving

pub fn signature_of(tx: saved_state.Tx) -> Signature {
  claim result.officer_id == tx.user_id and result.signed_at == tx.now

  Signature { officer_id: tx.user_id, signed_at: tx.now }
}

pub const database = saved_state.Database<State>.new()

// Users sign in with an email address that they've shown is theirs. Their session is in a cookie.
pub const store_options: saved_state.Options = saved_state.Options {
  members: members.Options {
    token_transport: :cookie,
    names: :confirmed_emails,
    top_role: officer_rank,  // This lets one officer remove another who has left.
  },
}

pub State is saved_state.Stored {
  keeps_members = true
  keeps_jobs = true
  staff_role = officer_rank  // An export that takes `Staff` is only for safety officers.

  // This runs after every change, and a change that breaks a rule saves nothing. `stet prove` also
  // shows that no mutation can break one.
  fn rules(before: State, after: State, edit tx: saved_state.Tx) {
    State {
      names,
      units,
      lessons,
      comments,
      readings,
      equipment: _,
      posts: _,
      responses: _,
      unit_edits: _,
    } = after

    is_officer = tx.role >= officer_rank

    only_own_name = names.all_changes(before.names, (user_id, _, _) => user_id == tx.user_id)
    kept_names =
      tx.keeps_rule("only an officer sets someone else's name", is_officer or only_own_name)
    proved require kept_names

    is_plant_unchanged = rules.is_plant_unchanged(before, after)
    kept_plant =
      tx.keeps_rule("only an officer changes the plant", is_officer or is_plant_unchanged)
    proved require kept_plant

    units_stay = units.all_changes(before.units, (_, _, unit) => unit is not none)
    kept_units = tx.keeps_rule("no unit is erased", units_stay)
    proved require kept_units

    only_officers_post = is_officer or lessons.all_changes(before.lessons, (_, _, _) => false)
    kept_posting = tx.keeps_rule("only an officer posts or edits a lesson", only_officers_post)
    proved require kept_posting

    lessons_stay = lessons.all_changes(before.lessons, (_, _, lesson) => lesson is not none)
    kept_lessons = tx.keeps_rule("no lesson is erased", lessons_stay)
    proved require kept_lessons

    // With no tags, no dismissal would need an endorsement.
    are_tagged = lessons.all_new_values(before.lessons, it => it.tags.size, count => count > 0)
    kept_tags = tx.keeps_rule("a lesson has a tag", are_tagged)
    proved require kept_tags

    are_final = rules.withdrawn_lessons_stay_fixed(before, after)
    kept_withdrawals = tx.keeps_rule("a withdrawn lesson stays as it is", are_final)
    proved require kept_withdrawals

    only_active = rules.only_active_lessons_take_more(before, after)
    kept_active = tx.keeps_rule("nothing is added to a withdrawn or missing lesson", only_active)
    proved require kept_active

    in_own_name = lessons.all_new_values(before.lessons, it => it.author_id, id => id == tx.user_id)
      and rules.new_comments_are_by(before, after, tx.user_id)
      and readings.all_changes(before.readings, (key, _, _) => key.1 == tx.user_id)
    kept_authors = tx.keeps_rule("nobody writes in someone else's name", in_own_name)
    proved require kept_authors

    are_fixed = rules.answered_lessons_stay_fixed(before, after)
    kept_fixed = tx.keeps_rule("an answered lesson keeps its account and its tags", are_fixed)
    proved require kept_fixed

    only_grow = rules.responses_only_grow(before, after)
    kept_record = tx.keeps_rule("no wording, review or check is altered or erased", only_grow)
    proved require kept_record

    by_supervisor = rules.new_wordings_are_by_supervisor(before, after, tx.user_id)
    kept_replies = tx.keeps_rule("only a unit's supervisor replies for it", by_supervisor)
    proved require kept_replies

    are_copies = rules.new_adoptions_are_true(before, after)
    kept_credit =
      tx.keeps_rule("an adopted wording copies a current reply, and names its writer", are_copies)
    proved require kept_credit

    by_peer = rules.new_reviews_are_by_peer(before, after, tx.user_id)
    kept_reviews = tx.keeps_rule("a review comes from a second supervisor", by_peer)
    proved require kept_reviews

    are_called_for = rules.new_reviews_are_called_for(before, after)
    kept_need = tx.keeps_rule("a review is of a current dismissal that needs one", are_called_for)
    proved require kept_need

    are_exact = rules.new_reviews_name_their_equipment(before, after)
    kept_kinds = tx.keeps_rule("a review is of the tagged equipment that the unit has", are_exact)
    proved require kept_kinds

    by_officer = rules.new_checks_are_by_officer(before, after, is_officer, signature_of(tx))
    kept_checkers = tx.keeps_rule("a check is signed by the officer who gave it", by_officer)
    proved require kept_checkers

    are_current = rules.new_checks_are_of_current_replies(before, after)
    kept_checks = tx.keeps_rule("a check is of a unit's current wording and equipment", are_current)
    proved require kept_checks

    are_fair = rules.new_acceptances_are_independent(before, after)
    kept_acceptances =
      tx.keeps_rule("no officer accepts a dismissal, or a reply that they've worded", are_fair)
    proved require kept_acceptances

    are_new = rules.no_new_wording_passes_for_old(before, after)
    kept_new = tx.keeps_rule("no new wording passes for one from before checks", are_new)
    proved require kept_new

    deadlines_stay = is_officer or rules.deadlines_stay(before, after)
    kept_deadlines = tx.keeps_rule("only an officer moves a deadline", deadlines_stay)
    proved require kept_deadlines

    own_unit = before.active_post(tx.user_id)?.unit_id
    in_own_unit = comments.all_new_values(before.comments, it => it.owner, id => own_unit == id)
    kept_threads = tx.keeps_rule("people comment in their own unit", is_officer or in_own_unit)
    proved require kept_threads

    on_own_wording = rules.new_comments_are_on_own_wording(before, after)
    kept_subjects = tx.keeps_rule("a comment is on a wording of its own unit", on_own_wording)
    proved require kept_subjects

    comments_stay = comments.all_old_rows(before.comments, _ => false)
    kept_comments = tx.keeps_rule("no comment is altered or erased", comments_stay)
    proved require kept_comments

    by_crew = rules.new_readings_are_by_crew(before, after)
    kept_readings = tx.keeps_rule("crew mark only their own current wording as read", by_crew)
    proved require kept_readings

    are_visible = rules.new_texts_say_something(before, after)
    kept_texts = tx.keeps_rule("nothing that has to be filled in looks empty", are_visible)
    proved require kept_texts

    are_signed = rules.lesson_changes_are_signed(before, after, signature_of(tx))
    kept_signatures = tx.keeps_rule("a lesson says who corrected or withdrew it", are_signed)
    proved require kept_signatures

    are_true = rules.unit_edits_are_true(before, after, signature_of(tx))
    kept_true =
      tx.keeps_rule("a reply says only what an officer did to its unit, and keeps it", are_true)
    proved require kept_true

    are_recorded = rules.unit_edits_are_recorded(before, after, signature_of(tx))
    kept_recorded =
      tx.keeps_rule("a reply says who retired its unit or took equipment off it", are_recorded)
    proved require kept_recorded
  }

  fn invariants(before: State, after: State, edit checks: saved_state.Checks) {
    no_swap = rules.makes_no_swap(before, after)
    kept_no_swap = checks.keeps_rule("two supervisors never endorse each other", no_swap)
    proved require kept_no_swap

    no_unit_swap = rules.makes_no_unit_swap(before, after)
    kept_no_unit_swap = checks.keeps_rule("two units never endorse each other", no_unit_swap)
    proved require kept_no_unit_swap

    // The owner decides who may write and read a comment, and the key decides where it's shown.
    is_filed = after.comments.all_changes(before.comments, (key, _, row) => {
      row is none or row?.owner == key.1
    })

    kept_filing = checks.keeps_rule("a comment is filed under the unit that owns it", is_filed)
    proved require kept_filing
  }
}
