// The engine knows tasks, workers and skills by small numbers, which index its lists.

pub type TaskId = Size
pub type WorkerId = Size
pub type SkillId = Size
