// Looks for a job's artwork on the disk. This is the program's one call to server/blobs, which this
// copy of Stet has no page for. Take nothing more from it. NOTES.md's open question says why it's
// still here.
import logging
import server/attachments
import server/blobs
import ./state { database }

// A file that can't be read is no more use than one that has gone. Only its start is read.
pub fn is_on_disk(artwork: attachments.File) -> Bool {
  claim if result { blobs.read returned _ }

  blobs.read(database.upload_folder(), artwork.blob, 0, 1, _ => {}) catch failure {
    logging.warn("artwork can't be read: {failure.detail()}")
    return false
  }

  true
}
