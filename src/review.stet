// What an instructor sends to sign off a run or a determination: the version that they looked at.
import json { Json }

pub data Review is Json { version: Int }
