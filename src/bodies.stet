// The requests and replies that records and exclusions have in common.
import json { Json }
import ./records { Remark }
import ./spelling

pub data Added is Json { id: Int }

pub type Reason = Remark where not spelling.is_blank(it), "can't be blank"

pub data Because is Json { reason: Reason }
