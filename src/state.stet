// What the server saves, and the rules that every change has to follow.
import server/members
import server/private_rows { Private }
import server/saved_state
import server/store
import ./records { Comment, Lesson, Name, Post, Signature, Unit, UnitEdit, UserName }
import ./responses { Responses }
import ./rules

// The rank of a safety officer's account. Everyone else's is 0.
pub const officer_rank = 5

pub data PostIndexes { unit: store.Index<Text> }

pub PostIndexes is store.Indexes<Text, Post> {
  fn add_keys(edit self, _user_id: Text, post: Post) { @unit.add(post.unit_id) }
}

pub type CommentKey = (Int, Text, Text)  // the lesson, the unit, and the comment's own id
pub data CommentIndexes { id: store.Index<Text> }

// Ids sort by age, so this finds the newest comments.
pub CommentIndexes is store.Indexes<CommentKey, Private<Comment>> {
  fn add_keys(edit self, key: CommentKey, _comment: Private<Comment>) { @id.add(key.2) }
}

pub type State {
  // By user id. Others are shown these, and not email addresses.
  pub names: store.Table<Text, UserName> = store.Table(),
  pub equipment: store.Table<Text, Name> = store.Table(),  // the kinds of equipment, by id
  pub units: store.Table<Text, Unit> = store.Table(),  // by id
  pub posts: store.Table<Text, Post, store.InMemory, PostIndexes> = store.Table(),  // by user id
  pub lessons: store.Table<Int, Lesson> = store.Table(),  // by number
  pub responses: store.Table<Int, Responses> = store.Table(),  // by lesson, once it has a reply
  pub comments: store.Table<CommentKey, Private<Comment>, store.InMemory, CommentIndexes> =
    store.Table(),

  // The position of the wording that someone last marked as read, by lesson and user id.
  pub readings: store.Table<(Int, Text), Size> = store.Table(),

  // By lesson and unit id, oldest first. These aren't in `responses`, where one edit of a unit
  // would save every lesson's whole record again.
  pub unit_edits: store.Table<(Int, Text), List<UnitEdit>> = store.Table(),
}

pub State is store.Tables

// A post in a retired unit gives its holder nothing.
pub fn State.active_post(self, user_id: Str) -> Post? {
  // The rules and the mutations both rest on these four, so only their claims would notice a
  // mistake in them.
  claim result == if @is_at_work(user_id) { @posts.row(user_id) } else { none }

  post = try @posts.get(user_id)
  if (try @units.get(post.unit_id)).is_retired { none } else { post }
}

pub fn State.supervised_unit(self, user_id: Str) -> Text? {
  claim every unit_id: Text { (result == unit_id) == @supervises(user_id, unit_id) }

  post = try @active_post(user_id)
  if post.is_supervisor { post.unit_id } else { none }
}

pub fn State.responses_to(self, number: Int) -> Responses {
  claim result == (@responses.row(number) else Responses {})

  @responses.get(number) else Responses {}
}

pub fn State.edits_of(self, number: Int, unit_id: Text) -> List<UnitEdit> {
  claim result == (@unit_edits.row((number, unit_id)) else [])

  @unit_edits.get((number, unit_id)) else []
}

// ## What claims say about who works where
// These read the rows themselves, and share no helper with the code.

pub spec fn State.is_in_service(self, unit_id: Str) -> Bool {
  @units.row(unit_id) is some(unit) and not unit.is_retired
}

pub spec fn State.is_at_work(self, user_id: Str) -> Bool {
  @posts.row(user_id) is some(post) and @is_in_service(post.unit_id)
}

pub spec fn State.works_in(self, user_id: Str, unit_id: Str) -> Bool {
  @posts.row(user_id)?.unit_id == unit_id and @is_in_service(unit_id)
}

pub spec fn State.supervises(self, user_id: Str, unit_id: Str) -> Bool {
  @works_in(user_id, unit_id) and @posts.row(user_id)?.is_supervisor == true
}

// ## Saving

pub fn signature_of(tx: saved_state.Tx) -> Signature {
  claim result.officer_id == tx.user_id and result.signed_at == tx.now

  Signature { officer_id: tx.user_id, signed_at: tx.now }
}

pub const database = saved_state.Database<State>.new()

// Users sign in with an email address that they've shown is theirs. Their session is in a cookie.
pub const store_options: saved_state.Options = saved_state.Options {
  members: members.Options {
    token_transport: :cookie,
    names: :confirmed_emails,
    top_role: officer_rank,  // This lets one officer remove another who has left.
  },
}

pub State is saved_state.Stored {
  keeps_members = true
  keeps_jobs = true
  staff_role = officer_rank  // An export that takes `Staff` is only for safety officers.

  // This runs after every change, and a change that breaks a rule saves nothing. `stet prove` also
  // shows that no mutation can break one.
  fn rules(before: State, after: State, edit tx: saved_state.Tx) {
    State {
      names,
      units,
      lessons,
      comments,
      readings,
      equipment: _,
      posts: _,
      responses: _,
      unit_edits: _,
    } = after

    (is_officer, signature) = (tx.role >= officer_rank, signature_of(tx))

    // ## The plant

    only_own_name = names.all_changes(before.names, (user_id, _, _) => user_id == tx.user_id)
    kept_names =
      tx.keeps_rule("only an officer sets someone else's name", is_officer or only_own_name)
    proved require kept_names

    kept_plant_for_officers = tx.keeps_rule(
      "only an officer changes the plant",
      is_officer or rules.is_plant_unchanged(before, after),
    )
    proved require kept_plant_for_officers

    units_stay = units.all_changes(before.units, (_, _, unit) => unit is not none)
    kept_units = tx.keeps_rule("no unit is erased", units_stay)
    proved require kept_units

    // ## Lessons

    only_officers_post = is_officer or lessons.all_changes(before.lessons, (_, _, _) => false)
    kept_lessons_for_officers =
      tx.keeps_rule("only an officer posts or edits a lesson", only_officers_post)
    proved require kept_lessons_for_officers

    lessons_stay = lessons.all_changes(before.lessons, (_, _, lesson) => lesson is not none)
    kept_lessons = tx.keeps_rule("no lesson is erased", lessons_stay)
    proved require kept_lessons

    // With no tags, no dismissal would need an endorsement.
    each_has_a_tag = lessons.all_new_values(before.lessons, it => it.tags.size, count => count > 0)
    kept_tags = tx.keeps_rule("a lesson has a tag", each_has_a_tag)
    proved require kept_tags

    kept_withdrawn_lessons = tx.keeps_rule(
      "a withdrawn lesson stays as it is",
      rules.withdrawn_lessons_stay_fixed(before, after),
    )
    proved require kept_withdrawn_lessons

    kept_to_active_lessons = tx.keeps_rule(
      "nothing is added to a withdrawn or missing lesson",
      rules.only_active_lessons_take_more(before, after),
    )
    proved require kept_to_active_lessons

    kept_answered_lessons = tx.keeps_rule(
      "an answered lesson keeps its account and its tags",
      rules.answered_lessons_stay_fixed(before, after),
    )
    proved require kept_answered_lessons

    // ## Replies

    kept_record = tx.keeps_rule(
      "no wording, review or check is altered or erased",
      rules.responses_only_grow(before, after),
    )
    proved require kept_record

    kept_replies_for_supervisors = tx.keeps_rule(
      "only a unit's supervisor replies for it",
      rules.new_wordings_are_by_supervisor(before, after, tx.user_id),
    )
    proved require kept_replies_for_supervisors

    kept_wordings_checkable = tx.keeps_rule(
      "no new wording passes for one from before checks",
      rules.no_new_wording_passes_for_old(before, after),
    )
    proved require kept_wordings_checkable

    kept_credit = tx.keeps_rule(
      "an adopted wording copies a current reply, and names its writer",
      rules.new_adoptions_are_true(before, after),
    )
    proved require kept_credit

    // ## Verdicts

    kept_reviews_for_peers = tx.keeps_rule(
      "a review comes from a second supervisor",
      rules.new_reviews_are_by_peer(before, after, tx.user_id),
    )
    proved require kept_reviews_for_peers

    kept_reviews_to_dismissals = tx.keeps_rule(
      "a review is of a current dismissal that needs one",
      rules.new_reviews_are_called_for(before, after),
    )
    proved require kept_reviews_to_dismissals

    kept_reviewed_equipment = tx.keeps_rule(
      "a review is of the tagged equipment that the unit has",
      rules.new_reviews_name_their_equipment(before, after),
    )
    proved require kept_reviewed_equipment

    // ## Checks and deadlines

    kept_checks_for_officers = tx.keeps_rule(
      "a check is signed by the officer who gave it",
      rules.new_checks_are_by_officer(before, after, is_officer, signature),
    )
    proved require kept_checks_for_officers

    kept_checks_current = tx.keeps_rule(
      "a check is of a unit's current wording and equipment",
      rules.new_checks_are_of_current_replies(before, after),
    )
    proved require kept_checks_current

    kept_acceptances_independent = tx.keeps_rule(
      "no officer accepts a dismissal, or a reply that they've worded",
      rules.new_acceptances_are_independent(before, after),
    )
    proved require kept_acceptances_independent

    kept_deadlines = tx.keeps_rule(
      "only an officer moves a deadline",
      is_officer or rules.deadlines_stay(before, after),
    )
    proved require kept_deadlines

    // ## Comments and readings

    own_unit = before.active_post(tx.user_id)?.unit_id
    in_own_unit = comments.all_new_values(before.comments, it => it.owner, id => own_unit == id)
    kept_comments_in_unit =
      tx.keeps_rule("people comment in their own unit", is_officer or in_own_unit)
    proved require kept_comments_in_unit

    kept_comments_on_own_wording = tx.keeps_rule(
      "a comment is on a wording of its own unit",
      rules.new_comments_are_on_own_wording(before, after),
    )
    proved require kept_comments_on_own_wording

    comments_stay = comments.all_old_rows(before.comments, _ => false)
    kept_comments = tx.keeps_rule("no comment is altered or erased", comments_stay)
    proved require kept_comments

    kept_readings_for_crew = tx.keeps_rule(
      "crew mark only their own current wording as read",
      rules.new_readings_are_by_crew(before, after),
    )
    proved require kept_readings_for_crew

    // ## Whatever people write

    in_own_name = lessons.all_new_values(before.lessons, it => it.author_id, id => id == tx.user_id)
      and rules.new_comments_are_by(before, after, tx.user_id)
      and readings.all_changes(before.readings, (key, _, _) => key.1 == tx.user_id)
    kept_authors = tx.keeps_rule("nobody writes in someone else's name", in_own_name)
    proved require kept_authors

    kept_texts_filled_in = tx.keeps_rule(
      "nothing that has to be filled in looks empty",
      rules.new_texts_say_something(before, after),
    )
    proved require kept_texts_filled_in

    // ## The lines that say what an officer did

    kept_lesson_changes_signed = tx.keeps_rule(
      "a lesson says who corrected or withdrew it",
      rules.lesson_changes_are_signed(before, after, signature),
    )
    proved require kept_lesson_changes_signed

    kept_unit_edits_true = tx.keeps_rule(
      "a reply says only what an officer did to its unit, and keeps it",
      rules.unit_edits_are_true(before, after, signature),
    )
    proved require kept_unit_edits_true

    kept_unit_edits_recorded = tx.keeps_rule(
      "a reply says who retired its unit or took equipment off it",
      rules.unit_edits_are_recorded(before, after, signature),
    )
    proved require kept_unit_edits_recorded
  }

  // A new release also tests these on the data that it finds.
  fn invariants(before: State, after: State, edit checks: saved_state.Checks) {
    no_swap = rules.makes_no_swap(before, after)
    kept_no_swap = checks.keeps_rule("two supervisors never endorse each other", no_swap)
    proved require kept_no_swap

    no_unit_swap = rules.makes_no_unit_swap(before, after)
    kept_no_unit_swap = checks.keeps_rule("two units never endorse each other", no_unit_swap)
    proved require kept_no_unit_swap

    // The owner decides who may write and read a comment, and the key decides where it's shown.
    is_filed = after.comments.all_changes(before.comments, (key, _, row) => {
      row is none or row?.owner == key.1
    })

    kept_filing = checks.keeps_rule("a comment is filed under the unit that owns it", is_filed)
    proved require kept_filing
  }
}
