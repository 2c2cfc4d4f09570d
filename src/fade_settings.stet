// A publisher sets a title's fade when it knows better than the measure, as after a prize.
import error
import json { Json }
import server/db { Tx }
import server/http
import server/verbs { Verbs }
import ./access { OpenTitle, Viewer }
import ./fade { Percent }

pub fn add_routes(edit router: http.Router<Text>) {
  router.query("GET /titles/:id/fade", show)
  router.change("PUT /titles/:id/fade", replace_setting)
  router.change("DELETE /titles/:id/fade", remove)
}

data Setting is Json { percent: Percent }

pub fn find(title: OpenTitle, edit tx: Tx) -> Percent? {
  tx.one<Percent>("select percent from {title.fade_setting()}")
}

fn show(viewer: Viewer, edit tx: Tx, id: Int) -> Setting {
  Setting { percent: error.found(find(access.open_title(viewer, edit tx, id), edit tx)) }
}

fn replace_setting(viewer: Viewer, edit tx: Tx, id: Int, new: Setting) {
  title = access.open_title(viewer, edit tx, id)
  tx.execute("""
    insert into {title.fade_setting()} (title_id, percent) values ({id}, {new.percent})
    on conflict (title_id) do update set percent = excluded.percent
    """)
}

fn remove(viewer: Viewer, edit tx: Tx, id: Int) {
  title = access.open_title(viewer, edit tx, id)
  tx.must_change("delete from {title.fade_setting()} where title_id = {id}")
}
