// The questions that are waiting for this person's answer.
import icons { Icon }
import locale
import widgets/relative_time { RelativeTime }
import ../../share/space
import ../../src/account
import ../../src/folders
import ../../src/shown { ShownFolder, ShownStep }
import ./answer_buttons { AnswerButtons }
import ./layout { Shell }
import ./parts { PathText }
import ./timeline { Sentence }

view QuestionsScreen() at "/questions" in Shell {
  live questions = await Server.folders.my_questions()
  live address = await Server.account.my_email()
  live megabytes = @questions.sum(question => question.version.details.size.megabytes)

  <title>"Your questions"</title>
  <header>
    <hgroup>
      <h1>"Your questions"</h1>
      if not @questions.is_empty() {
        <p>
          "We're waiting to hear from you about {@questions.size.with_noun("folder", "folders")}, {space.rounded(@megabytes)} in all. Silence never releases one."
        </p>
      }
    </hgroup>
  </header>
  if @questions.is_empty() {
    <div class="empty">
      <Icon name={icons.folder_check}/>
      <p>"Nothing is waiting for your answer."</p>
      <p>"If you expected a question, check that our email went to {@address}."</p>
    </div>
  }
  for question in @questions key question.version.id { <QuestionCard folder={question}/> }
}

view QuestionCard(folder: ShownFolder) {
  live version = folder.version
  live details = @version.details

  <article class="question">
    <strong>{space.rounded(@details.size.megabytes)}</strong>
    <div class="cover">
      <div class="about">
        <h2><a href="/folders/{@version.id}"><PathText path={@version.path}/></a></h2>
        if not @details.description.is_blank() { <p>{@details.description}</p> }
        if @details.last_used is some(day) { <p class="muted">"Last used {locale.date(day)}"</p> }
      </div>
      if folder.steps.last() is some(latest) { <WhyYou step={latest}/> }
      <AnswerButtons folder={folder}/>
    </div>
  </article>
}

// The step that brought the question here.
view WhyYou(step: ShownStep) {
  <div class="why">
    <p>
      <Sentence step={step}/> <span class="muted">
        " · " <RelativeTime at={step.at} is_past={true}/>
      </span>
    </p>
    if not step.note.is_blank() { <q>{step.note}</q> }
  </div>
}
