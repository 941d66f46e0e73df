// This includes those that were called off, until they're swept away.
pub fn messages_kept<Sender>(room: Room<Sender>) -> Int {
  room.schedule.sum(job => job.item.commands.size)
}
