import ./rules/week
import ./views/chocolate { Chocolate, Tag }

view Page() {
  <main class="light row">
    for request in week.deal(1, :friday) key request.topic {
      <div style.width="14em">
        <Tag
          request={request}
          mood={0}
          acts_alone={request.sender.is_headstrong}
          is_contested={false}
        />
        <Chocolate request={request}/>
      </div>
    }
  </main>
}
