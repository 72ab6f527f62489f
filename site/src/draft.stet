// The steps that someone is putting together.
import extra/undo
import ../../share/method { Step }

// Only this file can write to `steps`, so no change to them escapes Undo.
pub type Draft { pub readonly steps: List<Step>, history: undo.History<List<Step>> }

pub fn Draft.new() -> Draft { Draft { steps: [], history: undo.History<List<Step>>.new() } }

pub fn Draft.set(edit self, steps: [Step]) {
  @history.change(edit @steps, it => { it = steps })
}

pub fn Draft.can_undo(self) -> Bool { @history.can_undo() }
pub fn Draft.can_redo(self) -> Bool { @history.can_redo() }
pub fn Draft.undo(edit self) { @history.undo(edit @steps) }
pub fn Draft.redo(edit self) { @history.redo(edit @steps) }
