// What happens in one take. The sound, the log and the picture are all made from this.
import ./contacts { Contact }
import ./plan { Bowl }

// The log's pairs are positions in `bowls`.
pub data Performance { bowls: List<Bowl>, log: List<Contact> }
