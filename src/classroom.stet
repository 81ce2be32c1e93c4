// The one construction that all connections share. Each change copies it, which is cheap at its
// size, so a panic can't leave it half changed.
import shared_state { SharedState }
import ./construction { Construction, Edit, Refusal }
import ./definition { Id }

pub shared port Classroom = SharedState<Board>

pub type Board { construction: Construction }

// The object that an edit was about, and the revision that it made.
pub data Receipt { revision: Size, id: Id }

pub fn new() -> SharedState<Board> { shared_state.new(Board { construction: Construction() }) }

fn Board.apply(edit self, change: Edit) -> Receipt fails Refusal {
  id = @construction.apply(change)
  Receipt { revision: @construction.revision, id }
}

pub fn submit(change: Edit) -> Receipt fails Refusal {
  shared_state.change(Classroom, (board, _) => board.apply(change))
}
