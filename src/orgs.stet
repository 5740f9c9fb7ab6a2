// The operator adds organizations.
import json { Json }
import sql { Row }
import server/db { Tx }
import server/http { Created, Staff }
import server/row
import server/verbs { Verbs }
import ./access
import ./names { Name }

pub fn add_routes(edit router: http.Router<Text>) { router.change("POST /orgs", add_org) }

data Named is Json { name: Name }
data Added is Json, Row { id: Int }

fn add_org(operator: Staff<Text>, edit tx: Tx, new: Named) -> Created<Added> {
  Created(
    row.required(
      tx.execute_one<Added>(
        "insert into {access.all_orgs(operator)} (name) values ({new.name}) returning id"
      )
    )
  )
}
