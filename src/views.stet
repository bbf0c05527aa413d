// What clients are shown. access.stet says which of these each caller may read.
import json { Json }
import sql { Row }
import server/row_ids { Id }
import ./access { Editions }

pub data EditionView { id: Id<Editions>, plate_id: Int, name: Text, reworking: Int, limit: Int }
pub EditionView is Json
pub EditionView is Row { limit as "size_limit" }
