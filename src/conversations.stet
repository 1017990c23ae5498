// Judges each of the conversations that are mixed in a log on its own.
import ./messages { Message, Tagged }
import ./report { Unexpected, Verdict }
import ./routes { Walk }

pub type Conversation {
  pub readonly walk: Walk,
  pub readonly accepted: Int = 0,
  unexpected: Unexpected? = none,
}

// Nothing after the first unexpected message is judged.
fn Conversation.add(edit self, message: Message, line_number: Int) {
  if @unexpected is not none { return }
  if @walk.accept(message) {
    @accepted += 1
  } else {
    @unexpected = Unexpected { message, line_number }
  }
}

pub fn Conversation.verdict(self) -> Verdict {
  if @unexpected is some(found) { return :unexpected(found) }
  if @walk.can_end() { :matches } else { :ends_early }
}

// `by_id` is in the order of their first lines.
pub type Conversations { start: Walk, pub readonly by_id: Map<Text, Conversation> }

pub fn Conversations.new(take start: Walk) -> Conversations {
  Conversations { start, by_id: Map() }
}

pub fn Conversations.add(edit self, tagged: Tagged, line_number: Int) {
  edit conversation = @by_id.get_or_insert_by(tagged.id, () => Conversation { walk: @start })
  conversation.add(tagged.message, line_number)
}

pub fn Conversations.count_failed(self) -> Int {
  @by_id.count((_, conversation) => conversation.verdict() is not :matches)
}
