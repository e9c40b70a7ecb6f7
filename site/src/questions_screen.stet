// The questions that are waiting for this person's answer.
import fields
import icons { Icon }
import locale
import time
import extra/data_table
import widgets/relative_time { RelativeTime }
import ../../share/space
import ../../src/account
import ../../src/folders
import ../../src/shown { Details, Question, ShownStep, Version }
import ../../src/summary { Pick }
import ./answer_buttons { AnswerButtons }
import ./batch_actions { ChooseAllButton, WithChoiceBar }
import ./choice { Tick, choosing }
import ./folder_table { PathCell }
import ./layout { Shell }
import ./parts { PathText }
import ./timeline { Sentence }

const most_cards = 10

// What the list searches and sorts by.
data Row {
  id: Text,
  path: Text,
  description: Text,
  megabytes: Int,
  last_used: time.Date?,
  asked_at: Moment,
}

Row is fields.Fields

fn Row.new(question: Question) -> Row {
  Version { id, path, details, .. } = question.version
  Details { size, description, last_used } = details
  Row { id, path, description, megabytes: size.megabytes, last_used, asked_at: question.latest.at }
}

fn pick_of(row: Row) -> Pick {
  Pick { id: row.id, path: row.path, megabytes: row.megabytes }
}

// This outlasts the screen, so that looking at one folder doesn't lose it.
live choice = choosing()

view QuestionsScreen() at "/questions" in Shell {
  live questions = await Server.folders.my_questions()
  live address = await Server.account.my_email()
  live megabytes = @questions.sum(question => question.version.details.size.megabytes)
  live by_id = Map.of(@questions, question => (question.version.id, question))
  live rows = @questions.map(question => Row(question))
  live columns = [
    data_table.column("path", "Folder", cell_class: "wrap", also_shows: ["description"]),
    data_table.column("megabytes", "Size", cell_class: "card-top", searchable: false),
    data_table.column("last_used", "Last used", searchable: false),
    data_table.column("asked_at", "Why you", cell_class: "wrap", searchable: false),
  ]
  live table = data_table.table(@rows, row => row.id, @columns, default_sort: "-megabytes")

  // The card whose dialog is open. The list waits for that to close, or what's typed would be lost.
  // A card that leaves can't say that its dialog has closed, so it counts only while it's there.
  var answering: Text? = none
  live is_answering = @answering is some(id) and @table.matching_rows().any(row => row.id == id)

  fn follow_dialog(id: Str, is_open: Bool) {
    if is_open { @answering = id } else if @answering == id { @answering = none }
  }

  task follow_rows {
    restart on @rows

    @choice.narrow_to(@rows.map(pick_of))
  }

  <title>"Your questions"</title>
  <header>
    <hgroup>
      <h1>"Your questions"</h1>
      if not @questions.is_empty() {
        <p>
          "We're waiting to hear from you about {@questions.size.with_noun("folder", "folders")}, {space.rounded(@megabytes)} in all. Silence never releases one."
        </p>
      }
    </hgroup>
  </header>
  if @questions.is_empty() {
    <div class="empty">
      <Icon name={icons.folder_check}/>
      <p>"Nothing is waiting for your answer."</p>
      <p>"If you expected a question, check that our email went to {@address}."</p>
    </div>
  }
  <WithChoiceBar choice={@choice} verbs={[:keep, :release, :refer]}>
    view toolbar() {
      if not @questions.is_empty() {
        <div class="row">
          <data_table.Search table={@table}/>
          <ChooseAllButton
            matches={@table.total else 0}
            on.choose={@choice.add(@table.matching_rows().map(pick_of))}
          />
        </div>
      }
    }
    if @questions.size > most_cards and not @is_answering {
      <data_table.Table table={@table} label="Your questions">
        view cell(row, field) {
          <QuestionCell row={row} field={field} step={@by_id.get(row.id)?.latest}/>
        }
      </data_table.Table>
      <data_table.Footer table={@table}/>
    } else {
      for i, row in @table.matching_rows() if i < most_cards or row.id == @answering key row.id {
        if @by_id.get(row.id) is some(question) {
          <QuestionCard question={question} on.toggle={follow_dialog(row.id, value)}/>
        }
      }
      if @table.total == 0 and not @questions.is_empty() {
        <data_table.NoRows table={@table} empty=""/>
      }
    }
  </WithChoiceBar>
}

view QuestionCell(row: Row, field: Text, step: ShownStep?) {
  match field {
    "path" => <PathCell choice={@choice} folder={pick_of(row)} description={row.description}/>
    "megabytes" => "{space.rounded(row.megabytes)}"
    "last_used" => if row.last_used is some(day) { "{locale.date(day)}" }
    else => if step is some(latest) { <WhyYou step={latest}/> }
  }
}

view QuestionCard(question: Question, on.toggle: Bool) {
  live version = question.version
  live details = @version.details

  <article class="question">
    <strong>{space.rounded(@details.size.megabytes)}</strong>
    <div class="cover">
      <div class="about">
        <div class="ticked">
          <Tick choice={@choice} folder={pick_of(Row(question))}/>
          <h2><a href="/folders/{@version.id}"><PathText path={@version.path}/></a></h2>
        </div>
        if not @details.description.is_blank() { <p>{@details.description}</p> }
        if @details.last_used is some(day) { <p class="muted">"Last used {locale.date(day)}"</p> }
      </div>
      <WhyYou step={question.latest}/>
      <AnswerButtons version={@version} standing={question.standing} on.toggle={on.toggle(value)}/>
    </div>
  </article>
}

// The step that brought the question here.
view WhyYou(step: ShownStep) {
  <div class="why">
    <p>
      <Sentence step={step}/> <span class="muted">
        " · " <RelativeTime at={step.at} is_past={true}/>
      </span>
    </p>
    if not step.note.is_blank() { <q>{step.note}</q> }
  </div>
}
