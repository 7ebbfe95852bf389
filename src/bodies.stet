// The requests and replies that records and exclusions have in common.
import json { Json }
import ./text_fields { NewRemark }

pub data Added is Json { id: Int }

pub data Because is Json { reason: NewRemark }
