// The blocks that the neighborhood is divided into.
import error
import json { Json }
import server/db { Page, Tx }
import server/http { Created, SignedIn }
import server/verbs { Verbs }
import ./access { Bearer, Block, Organizer }
import ./fields { Name, Paging }

pub fn add_routes(edit router: http.Router<Bearer>) {
  router.read("GET /blocks", list_blocks)
  router.change("POST /blocks", add_block)
}

fn list_blocks(_: SignedIn<Bearer>, paging: Paging) -> Page<Block> {
  db.page<Block>(access.blocks(), "id", paging.page())
}

data NewBlock is Json { name: Name }

fn add_block(organizer: Organizer, edit tx: Tx, new: NewBlock) -> Created<Block> {
  added = tx.execute_one<Block>("""
    insert into {access.blocks_to_edit(organizer)} (name) values ({new.name})
    on conflict (name) do nothing returning *
    """)
  Created(added else fail error.conflict("A block already has that name.", code: "name_taken"))
}

// Refuses a request whose `block_id` names no block.
pub fn check_exists(edit tx: Tx, block_id: Int) {
  _ = error.check_field("block_id", tx.find<Block>(access.blocks(), block_id), "isn't a block")
}
