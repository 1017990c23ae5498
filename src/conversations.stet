// Judges a conversation. A log is just one, or with --each, several that are judged on their own.
import ./messages { Message, Tagged }
import ./routes { Step, Walk, reaches }

pub data Unexpected { message: Message, line_number: Int }

pub type Verdict = matches | ends_early | unexpected(Unexpected)

pub type Conversation {
  pub readonly walk: Walk,
  pub readonly accepted: Int = 0,  // How many messages `walk` has accounted for.
  pub readonly unexpected: Unexpected? = none,
  pub readonly log: ProofOnly<List<Message>> = proof_only([]),  // All of its messages so far.
}
  claim @accepted == @walk.log.size
  claim if @unexpected is some(found) {
    is_first_unexpected(@walk, @log, found.message)
      and every place: Int { not reaches(@walk.steps.value, @log, place, @walk.retries) }
  } else {
    @walk.log == @log
  }

// Whether `log` has what the walk accepted and then `message`, which no route explains.
pub spec fn is_first_unexpected(walk: Walk, log: [Message], message: Message) -> Bool {
  (walk.log + [message]).is_prefix_of(log) and every place: Int {
    not reaches(walk.steps.value, walk.log + [message], place, walk.retries)
  }
}

pub fn Conversation.new(take start: Walk) -> Conversation {
  proved require start.log.size == 0
  claim result.walk.steps == (old start).steps and result.walk.retries == (old start).retries
  claim result.log.size == 0 and result.unexpected is none

  Conversation { walk: start }
}

// Nothing after the first unexpected message is judged.
pub fn Conversation.add(edit self, message: Message, line_number: Int) {
  claim @log == old @log + [message] and @walk.steps == (old @walk).steps
  claim @walk.retries == (old @walk).retries
  claim if old @unexpected is none {
    @unexpected is none
      or (@unexpected == Unexpected { message, line_number } and @walk.log == old @log)
  } else {
    @unexpected == old @unexpected
  }

  if @unexpected is not none {
    proof routes.stays_unreached(@walk.steps.value, @log, message, @walk.retries)
  } else if @walk.accept(message) {
    @accepted += 1
  } else {
    @unexpected = Unexpected { message, line_number }
  }

  @log = proof_only(@log + [message])
}

pub fn Conversation.verdict(self) -> Verdict {
  claim (result is :matches) == reaches(@walk.steps.value, @log, @walk.steps.size, @walk.retries)
  claim if result is :unexpected(found) {
    is_first_unexpected(@walk, @log, found.message)
  } else {
    @walk.log == @log
  }

  if @unexpected is some(found) { return :unexpected(found) }
  if @walk.can_end() { :matches } else { :ends_early }
}

// The messages that have this id, in order.
pub spec fn messages_of(log: [Tagged], id: Str) -> [Message] {
  log.filter(tagged => tagged.id == id).map(tagged => tagged.message)
}

// Each id once, in the order of its first message.
pub spec fn ids_of(log: [Tagged]) -> [Text] {
  claim every id: Text { result.has(id) == (messages_of(log, id).size > 0) }

  last = log.last() else return []
  earlier = ids_of(log[..log.size - 1])
  if earlier.has(last.id) { earlier } else { earlier + [last.id] }
}

pub type Conversations {
  pub readonly start: Walk,
  pub readonly by_id: Map<Text, Conversation>,
  pub readonly log: ProofOnly<List<Tagged>>,
}
  claim @start.log.size == 0
  claim @by_id.entry_list().map(entry => entry.key) == ids_of(@log)
  // Each has just its own messages, however the others are mixed in.
  claim every id, conversation in @by_id {
    conversation.walk.steps == @start.steps
      and conversation.walk.retries == @start.retries
      and conversation.log == messages_of(@log, id)
  }

pub fn Conversations.new(take start: Walk) -> Conversations {
  proved require start.log.size == 0
  claim result.start.steps == (old start).steps
    and result.start.retries == (old start).retries
    and result.log.size == 0

  Conversations { start, by_id: Map(), log: proof_only([]) }
}

pub fn Conversations.add(edit self, tagged: Tagged, line_number: Int) {
  claim @log == old @log + [tagged] and @start.steps == (old @start).steps
  claim @start.retries == (old @start).retries

  edit conversation = @by_id.get_or_insert_by(tagged.id, () => Conversation(@start))
  conversation.add(tagged.message, line_number)
  @log = proof_only(@log + [tagged])
}

// Whether some route accounts for all the messages that have this id, from top to bottom.
pub spec fn passes(steps: [Step], log: [Tagged], id: Str, retries: Bool) -> Bool {
  reaches(steps, messages_of(log, id), steps.size, retries)
}

pub fn Conversations.count_failed(self) -> Int {
  claim result == ids_of(@log).count(id => not passes(@start.steps.value, @log, id, @start.retries))

  @by_id.count((_, conversation) => conversation.verdict() is not :matches)
}
