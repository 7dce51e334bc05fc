// How well the computer plays. The gentler levels follow habits that a person can learn.
pub table Level | easier: Level? {
  easy          | none
  normal        | :easy
  perfect       | :normal
}
