// Replies that the routes of several modules send.
import json { Json }
import sql { Row }

// The id of a new account or town.
pub data Added is Json, Row { id: Int }
