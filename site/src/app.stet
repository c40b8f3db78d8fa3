import ./session
import ./views/question_card { QuestionCard }

view Page() {
  <div class="page">
    <header class="top">
      <h1><img src="/icon.svg" alt=""/>"Subnets in Your Head"</h1>
    </header>
    <main>
      <QuestionCard
        drill={session.current}
        key={(session.current.number, session.current.round.question.host)}
      />
    </main>
  </div>
}
