// A background job saves what each title's history shows about returns, so that a projection
// needn't go through the history of every comparable title.
import cores
import error
import json { Json }
import sql { Row }
import server/db { Tx }
import server/jobs
import server/jobs_sql
import ./access { OpenTitle, Titles }
import ./calendar
import ./fractions { Share }
import ./history { History }
import ./rates { Lesson, Rates }
import ./records
import ./replay

// A title is studied this soon after a change, so that a burst of entries is studied once.
const delay = 5m

// It's also studied this often, since a week with no returns is evidence too.
const interval = 7 * 24h

// Call this whenever titles' records change, with their rows locked.
pub fn schedule(edit tx: Tx, titles: sql.Writable<Titles, sql.Everyone>, ids: [Int]) {
  tx.execute("""
    update {titles} set changed_since_study = true, study_at = least(study_at, now() + {delay})
    where id = any({ids})
    """)
}

data Due is Row { id: Int, changed_since_study: Bool, study_at: Moment }
data SavedLesson is Row { title_id: Int, lesson: Lesson }

pub fn run() {
  jobs_sql.run_due(
    "studies",
    () => access.titles_for_job(),
    "study_at",
    once_per: "id",
    begin,
    job => study(job.value),
    save,
    jobs.Options { max_concurrent: 2 },
  )
}

fn begin(edit tx: Tx, title: Due, _was_cut_short: Bool) -> Int? {
  tx.save(access.titles_for_job(), title, Due { ..title, changed_since_study: false })
  title.id
}

fn study(id: Int) -> Lesson {
  title = access.open_for_job(id)
  (found, others) = db.snapshot(tx => {
    (records.load(title, edit tx, calendar.this_week()), comparables(title, edit tx))
  })

  cores.compute(() => lesson_from(found.history(), others.rates.sales_rate))
    else fail error.unavailable("the server is busy or stopping")
}

// Returns are set against the stock that holdings show, which starts selling at comparable titles'
// rate. The sales that are taught borrow no rate, or titles' rates would feed on each other.
fn lesson_from(history: History, sales_rate: Share) -> Lesson {
  alone = replay.replay(history, 0).lesson
  if sales_rate == 0 { return alone }

  Lesson {
    ..replay.replay(history, sales_rate).lesson,
    reported_stock: alone.reported_stock,
    reported_sales: alone.reported_sales,
  }
}

fn save(edit tx: Tx, found: Due?, lesson: Lesson) {
  title = found else panic("titles are never deleted")
  lessons = access.lessons_for_job()
  tx.execute("delete from {lessons} where title_id = {title.id}")
  tx.insert(lessons, SavedLesson { title_id: title.id, lesson })

  wait = if title.changed_since_study { delay } else { interval }
  tx.save(access.titles_for_job(), title, Due { ..title, study_at: Clock.now() + wait })
}

pub type Basis = category | all_titles | nothing
pub Basis is Json

pub data Comparables { basis: Basis, count: Int, rates: Rates }

const least_weeks = 13
const least_in_category = 3

// Pools the lessons of other titles in the same category, or if those are too few, in any. A
// category's titles may all be young or small, so what they haven't shown comes from any too.
pub fn comparables(title: OpenTitle, edit tx: Tx) -> Comparables {
  others = most_useful(title.other_lessons(), edit tx)
  of_any = rates.learn(others)
  similar = most_useful(title.lessons_in_category(), edit tx)
  if similar.size >= least_in_category {
    return Comparables {
      basis: :category,
      count: similar.size,
      rates: rates.learn(similar, of_any),
    }
  }

  Comparables {
    basis: if others.is_empty() { :nothing } else { :all_titles },
    count: others.size,
    rates: of_any,
  }
}

// Prefers titles that have a full year of history, and among those, the newest.
fn most_useful(lessons: sql.Rows<access.Lessons>, edit tx: Tx) -> List<Lesson> {
  tx.all<Lesson>("""
    select * from {lessons} where weeks >= {least_weeks}
    order by least(weeks, 52) desc, weeks, title_id limit 50
    """)
}
