// The one construction that all connections share. Each change copies it, which is cheap at its
// size, so a panic can't leave it half changed.
import shared_state { SharedState }
import tasks
import ./construction { Construction, Edit, Refusal }
import ./definition { Id }
import ./figure { Figure, hiding_moves_nothing, solve }

pub const figure_changed = tasks.Notify.new()

pub shared port Classroom = SharedState<Board>

pub type Board { construction: Construction, figure: Frozen<Figure> }
  claim solve(@construction) returns _
  claim identical(@figure.value, solve(@construction))

// The object that an edit was about, and the revision that it made.
pub data Receipt { revision: Size, id: Id }

pub fn new() -> SharedState<Board> { shared_state.new(board_for(Construction())) }

fn board_for(take construction: Construction) -> Board {
  Board { figure: Frozen.of(solve(construction)), construction }
}

fn Board.apply(edit self, change: Edit) -> Receipt fails Refusal {
  claim succeeds == (old @construction).allows(change)
  claim if fails refusal { (old @construction).has_fault(change, refusal) }
  claim if fails { identical(self, old self) } else { result.revision == @figure.revision }
  claim if succeeds { @construction.follows(old @construction, change, result.id) }

  // Hiding or showing never changes where anything is, or whether it's defined.
  claim every id: Id {
    if change is :hide(_) | :show(_) {
      identical(@figure.objects.get(id), (old @figure).objects.get(id))
    }
  } by {
    if change is :hide(_) | :show(_) { hiding_moves_nothing(old @construction, @construction, id) }
  }

  id = @construction.apply(change)
  @figure = Frozen.of(solve(@construction))
  Receipt { revision: @construction.revision, id }
}

pub fn submit(change: Edit) -> Receipt fails Refusal {
  shared_state.change(Classroom, (board, tx) => {
    tx.wake_all(figure_changed)
    board.apply(change)
  })
}

pub fn latest_figure() -> Frozen<Figure> { shared_state.read(Classroom, board => board.figure) }
