// What a field can hold.
import json { Json }
import sql { Row }

pub type Kind = text | number | date | choice | link
pub Kind is Json, Row
